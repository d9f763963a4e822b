// Stands in for the page's AudioContext, so that what it would play can be rendered to samples.
// It's all rendered at the end, which is right as long as the page schedules each change of sound.
window.AudioContext = class extends OfflineAudioContext {
  #elapsed = 0
  #runningSince = performance.now()

  constructor() {
    super({ numberOfChannels: 1, length: tape.seconds * tape.rate, sampleRate: tape.rate })
    window.recorder = this
  }

  get currentTime() {
    const running = this.#runningSince === null ? 0 : performance.now() - this.#runningSince
    return this.#elapsed + running / 1000
  }

  async suspend() {
    this.#elapsed = this.currentTime
    this.#runningSince = null
  }

  async resume() {
    this.#runningSince ??= performance.now()
  }

  // Sets `samples` to 32-bit floats, in base64. What the page does from now on is past the end.
  async render() {
    this.#elapsed = tape.seconds
    const sound = await this.startRendering()
    const reader = new FileReader()
    reader.onload = () => (this.samples = reader.result.split(",")[1])
    reader.readAsDataURL(new Blob([sound.getChannelData(0)]))
  }
}
