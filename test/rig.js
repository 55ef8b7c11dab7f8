// Runs ahead of the page's own script. It gives the page frames only when it's asked to, so that a
// game is the same on any machine, and it can wipe canvases as a graphics reset does.
window.rig = (() => {
  const pause = ms => new Promise(resolve => setTimeout(resolve, ms))
  async function until(condition) {
    for (let tries = 0; !condition(); tries++) {
      if (tries == 12000) throw Error(`never true: ${condition}`)
      await pause(10)
    }
  }

  const awaitingFrame = new Map()
  let lastRequest = 0, now = 0
  window.cancelAnimationFrame = request => awaitingFrame.delete(request)
  window.requestAnimationFrame = callback => {
    awaitingFrame.set(++lastRequest, callback)
    return lastRequest
  }

  const madePens = [], lostPens = new WeakSet()
  const pens = () => madePens.map(ref => ref.deref()).filter(pen => pen)
  const { getContext } = HTMLCanvasElement.prototype
  HTMLCanvasElement.prototype.getContext = function (...options) {
    const pen = getContext.apply(this, options)
    if (!pens().includes(pen)) madePens.push(new WeakRef(pen))
    return pen
  }

  const { isContextLost } = CanvasRenderingContext2D.prototype
  CanvasRenderingContext2D.prototype.isContextLost = function () {
    return lostPens.has(this) || isContextLost.call(this)
  }

  const events = new Set()
  for (const name of ["contextlost", "contextrestored"]) {
    addEventListener(name, () => events.add(name), true)
  }

  let savedFile
  const { createObjectURL } = URL
  URL.createObjectURL = file => createObjectURL(savedFile = file)

  // The color of every fifth pixel across and down.
  function sample(image) {
    if (image.width != 960 || image.height != 800) throw Error("the picture has changed its size")
    const pen = new OffscreenCanvas(192, 160).getContext("2d", { willReadFrequently: true })
    pen.imageSmoothingEnabled = false
    pen.drawImage(image, 0, 0, 192, 160)
    return [...pen.getImageData(0, 0, 192, 160).data]
  }

  return {
    // A quarter of a second is the longest frame that the page keeps time by.
    async play(seconds) {
      for (let frame = 0; frame < seconds * 4; frame++) {
        await until(() => awaitingFrame.size > 0)
        const callbacks = [...awaitingFrame.values()]
        awaitingFrame.clear()
        now += 250
        for (const callback of callbacks) callback(now)
        await pause(0)
      }
    },

    started: () => until(() => pens().length > 0),

    // Waits for the browser itself to send the stage this event.
    heard: name => until(() => events.delete(name)),

    // Numbers the canvases that there are now, for `lose` and `restore`, and says how many.
    number() {
      this.pens = pens()
      return this.pens.length
    },

    // Lets go of those, so that any which the page has replaced can be collected.
    forget() {
      this.pens = []
    },

    lose(number) {
      const pen = this.pens[number]
      lostPens.add(pen)
      pen.reset()
      pen.canvas.dispatchEvent(new Event("contextlost", { cancelable: true }))
    },

    // Whatever was drawn or set while it was lost is gone too.
    restore(number) {
      const pen = this.pens[number]
      lostPens.delete(pen)
      pen.reset()
      pen.canvas.dispatchEvent(new Event("contextrestored"))
    },

    picture: () => sample(document.querySelector("#stage")),

    async savedPicture() {
      await until(() => savedFile)
      return sample(await createImageBitmap(savedFile))
    },
  }
})()
