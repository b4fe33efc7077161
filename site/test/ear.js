// Runs in the page before the page's own script, and records all that it sends to the loudspeakers.
//
// The page's AudioContext becomes an offline one, which does the same work on the same nodes but
// keeps the samples. Sound and animation frames move on together, and only while a test waits, so a
// recording is the same on a slow machine as on a fast one.
{
  const rate = 48_000;
  const frameMs = 16;
  const frameSamples = (rate * frameMs) / 1000;
  const longestSeconds = 30;

  let context = null;
  let isDeviceBusy = false;
  let now = 0;
  const frameRequests = new Map();
  let lastRequest = 0;

  // For each frame so far, where its sound starts in the context's samples, or null if it had none.
  const played = [];

  window.requestAnimationFrame = (callback) => {
    frameRequests.set(++lastRequest, callback);
    return lastRequest;
  };
  window.cancelAnimationFrame = (request) => frameRequests.delete(request);

  window.AudioContext = class extends OfflineAudioContext {
    isSuspended = isDeviceBusy;
    #rendering = null;
    #position = 0;

    constructor() {
      if (context) throw new Error("The ear can only listen to one AudioContext.");
      super(2, longestSeconds * rate, rate);
      context = this;
    }

    get state() {
      return this.isSuspended ? "suspended" : "running";
    }

    async resume() {
      if (isDeviceBusy) throw new DOMException("The device is busy.", "InvalidStateError");
      this.setSuspended(false);
    }

    setSuspended(isSuspended) {
      if (isSuspended === this.isSuspended) return;
      this.isSuspended = isSuspended;
      this.dispatchEvent(new Event("statechange"));
    }

    async playFrame() {
      const start = this.#position;
      this.#position += frameSamples;

      // Half a sample early, since the browser rounds this up to a whole block.
      const paused = super.suspend((this.#position - 0.5) / rate);
      this.#proceed();
      await paused;
      return start;
    }

    renderToEnd() {
      this.#proceed();
      return this.#rendering;
    }

    #proceed() {
      if (this.#rendering) super.resume();
      else this.#rendering = super.startRendering();
    }
  };

  const nextTask = () => new Promise((done) => scheduler.postTask(done));

  window.ear = {
    async wait(milliseconds) {
      for (const end = now + milliseconds; now < end; ) {
        await nextTask();
        played.push(context?.state === "running" ? await context.playFrame() : null);
        now += frameMs;
        const due = [...frameRequests.values()];
        frameRequests.clear();
        for (const callback of due) callback(now);
      }

      await nextTask();
    },

    // The clock runs on, and the page gets no frames. The recording leaves this time out.
    stall(milliseconds) {
      now += milliseconds;
    },

    // As in a phone call, the context's clock stops, and can't be resumed until the call ends.
    beginCall() {
      isDeviceBusy = true;
      context?.setSuspended(true);
    },

    // Some phones resume the sound by themselves.
    endCall({ resumes }) {
      isDeviceBusy = false;
      if (resumes) context.setSuspended(false);
    },

    // Each channel is 32-bit floats in base64, from when the page was opened.
    async endRecording() {
      const buffer = await context?.renderToEnd();
      const [left, right] = [0, 1].map((channel) => {
        const wave = new Float32Array(played.length * frameSamples);
        for (const [frame, start] of played.entries()) {
          if (start === null) continue;
          const samples = buffer.getChannelData(channel).subarray(start, start + frameSamples);
          wave.set(samples, frame * frameSamples);
        }

        return new Uint8Array(wave.buffer).toBase64();
      });

      return { rate, left, right };
    },
  };
}
