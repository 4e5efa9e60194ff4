// Measures what the built page plays. Loudness is a share of full scale.

// With these, the browser allows no sound until a finger lifts or a key is pressed.
export const flags = ["--autoplay-policy=document-user-activation-required"];

// Puts a meter between the page and the speaker, and counts the sounds that are started while the
// speaker is stopped, since those have to wait for it.
export function spy() {
  window.heard = { peak: 0, saved_up: 0 };
  window.AudioContext = class extends AudioContext {
    #meter = new AnalyserNode(this, { fftSize: 32768 });

    constructor(...options) {
      super(...options);
      window.speaker = this;
      this.#meter.connect(super.destination);
      const samples = new Float32Array(this.#meter.fftSize);
      let measured_until = 0;
      setInterval(() => {
        const now = this.currentTime;
        const fresh = Math.floor((now - measured_until) * this.sampleRate);
        measured_until = now;
        this.#meter.getFloatTimeDomainData(samples);
        for (const sample of samples.subarray(Math.max(samples.length - fresh, 0))) {
          heard.peak = Math.max(heard.peak, Math.abs(sample));
        }
      }, 20);
    }

    get destination() { return this.#meter; }
  };

  const start = AudioScheduledSourceNode.prototype.start;
  AudioScheduledSourceNode.prototype.start = function (...times) {
    if (this.context.state !== "running") heard.saved_up += 1;
    start.apply(this, times);
  };
}
