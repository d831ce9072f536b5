// Reads colors from a picture of the page, since forced colors don't all show in its styles.

function luminance(color) {
  const [red, green, blue] = color.split(",").map(part => part / 255)
    .map(it => it <= 0.04045 ? it / 12.92 : ((it + 0.055) / 1.055) ** 2.4)
  return 0.2126 * red + 0.7152 * green + 0.0722 * blue
}

// WCAG's ratio, from 1 to 21. It asks 4.5 of text, and 3 of shapes.
export function contrast(one, other) {
  const [low, high] = [luminance(one), luminance(other)].sort((a, b) => a - b)
  return (high + 0.05) / (low + 0.05)
}

// The window is tall enough for the whole page, and fine enough for thin lines to keep their color.
export async function setColors(tab, scheme, isForced) {
  await tab.send("Emulation.setDeviceMetricsOverride", {
    width: 1280, height: 3200, deviceScaleFactor: 2, mobile: false,
  })
  await tab.send("Emulation.setEmulatedMedia", {
    features: [
      { name: "forced-colors", value: isForced ? "active" : "none" },
      { name: "prefers-color-scheme", value: scheme },
      { name: "prefers-reduced-motion", value: "reduce" },
    ],
  })
}

// Takes a picture, and returns a function that gives a box's `fill`, which is its commonest color,
// and its `ink`, which is the one that's furthest from that.
export async function takePicture(tab) {
  await tab.run(() => Promise.allSettled(document.getAnimations().map(it => it.finished)))
  const { data } = await tab.send("Page.captureScreenshot", { optimizeForSpeed: true })
  await tab.run(async png => {
    const image = Object.assign(new Image(), { src: `data:image/png;base64,${png}` })
    await image.decode()
    window.picture = new OffscreenCanvas(image.width, image.height).getContext("2d")
    picture.drawImage(image, 0, 0)
  }, data)

  return async box => {
    const colors = await tab.run(({ x, y, width, height }) => {
      const { data } = picture.getImageData(x * 2, y * 2, width * 2, height * 2)
      const counts = new Map()
      for (let at = 0; at < data.length; at += 4) {
        const color = `${data[at]},${data[at + 1]},${data[at + 2]}`
        counts.set(color, (counts.get(color) ?? 0) + 1)
      }

      return [...counts].sort((a, b) => b[1] - a[1]).map(([color]) => color)
    }, box)

    const fill = colors[0]
    return { fill, ink: colors.reduce((a, b) => contrast(fill, b) > contrast(fill, a) ? b : a) }
  }
}

export function boxes(tab, selector) {
  return tab.run(selector => [...document.querySelectorAll(selector)].map(
    element => ({ ...element.getBoundingClientRect().toJSON(), text: element.textContent }),
  ), selector)
}
