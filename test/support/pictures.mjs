// Pictures of parts of the page, in which each pixel is a luminance from 0 to 1.

export const contrast = (a, b) => (Math.max(a, b) + 0.05) / (Math.min(a, b) + 0.05);

// Runs in the page, which can decode a PNG.
async function decode(base64, { x, y, width, height }) {
  const bytes = Uint8Array.from(atob(base64), letter => letter.charCodeAt(0));
  const bitmap = await createImageBitmap(new Blob([bytes]));
  const pen = new OffscreenCanvas(width, height).getContext("2d");
  pen.drawImage(bitmap, -x, -y);
  const linear = Array.from(pen.getImageData(0, 0, width, height).data, level =>
    level <= 10 ? level / 255 / 12.92 : ((level / 255 + 0.055) / 1.055) ** 2.4);
  const pixels = Array.from({ length: width * height }, (_, i) =>
    0.2126 * linear[4 * i] + 0.7152 * linear[4 * i + 1] + 0.0722 * linear[4 * i + 2]);
  return { width, height, pixels };
}

// Runs in the page. Of a tall element, such as a whole step, the top is enough.
async function bringIntoSight(selector, position, margin) {
  const element = document.querySelectorAll(selector)[position], mostHeight = 100;
  element.scrollIntoView({ block: element.offsetHeight > mostHeight ? "start" : "nearest" });
  await Promise.allSettled(document.getAnimations().map(it => it.finished));
  const box = element.getBoundingClientRect();
  return {
    x: Math.round(box.x) - margin,
    y: Math.round(box.y) - margin,
    width: Math.round(box.width) + 2 * margin,
    height: Math.min(Math.round(box.height), mostHeight) + 2 * margin,
  };
}

export async function pictureAt(tab, clip) {
  const { data } = await tab.send("Page.captureScreenshot", { optimizeForSpeed: true });
  return { clip, ...await tab.run(decode, data, clip) };
}

export async function pictureOf(tab, selector, { position = 0, margin = 0 } = {}) {
  return pictureAt(tab, await tab.run(bringIntoSight, selector, position, margin));
}

// That's the commonest color.
export function background({ pixels }) {
  const sets = [...Map.groupBy(pixels, pixel => pixel).values()];
  return sets.reduce((a, b) => b.length > a.length ? b : a)[0];
}

// Returns the column of each pixel that plainly differs between two pictures.
export function differences(a, b) {
  return a.pixels.flatMap((pixel, i) => contrast(pixel, b.pixels[i]) >= 3 ? [i % a.width] : []);
}
