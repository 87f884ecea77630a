#!/usr/bin/env node
// Looks at the page's pixels in high contrast mode, which drops backgrounds and shadows. The least
// contrasts are WCAG's: 3 for a shape, and 4.5 for text.
import { check, withTab } from "./support/chromium.mjs";
import { adult, child, familyOf } from "./support/family.mjs";
import { background, contrast, differences, pictureAt, pictureOf } from "./support/pictures.mjs";

function miaAndAna(from, to) {
  const free = [{ days: ["monday", "friday"], from: from * 60, to: to * 60 }];
  return familyOf([child(1, "Mia")], [adult(10, "Ana", { free })]);
}

// Returns the position of each match, and something to call it by.
async function matches(tab, selector) {
  const names = await tab.run(
    selector => [...document.querySelectorAll(selector)].map(it => it.textContent || it.className),
    selector,
  );
  check(names.length > 0, `nothing matches ${selector}`);
  return names.entries();
}

async function checkChoices(tab, theme, choices) {
  const chosen = ":has(:checked), [aria-selected=true], [aria-pressed=true]";
  const page = background(await pictureOf(tab, "#step-title"));
  for (const isChosen of [true, false]) {
    const selector = `:is(${choices}):${isChosen ? "is" : "not"}(${chosen})`;
    for (const [position, name] of await matches(tab, selector)) {
      const picture = await pictureOf(tab, selector, { position, margin: -4 });
      const looksChosen = contrast(background(picture), page) >= 3;
      check(looksChosen === isChosen, `${theme}: "${name}" doesn't show whether it's chosen`);
      check(isLegible(picture), `${theme}: "${name}" is too faint`);
    }
  }
}

function isLegible(picture) {
  const behind = background(picture);
  return picture.pixels.some(pixel => contrast(pixel, behind) >= 4.5);
}

// The slider has to be thicker in the middle of each free hour than of any busy one, and alike in
// all the free ones.
async function checkSlider(tab, theme, from, to) {
  await tab.open("adults", miaAndAna(from, to));
  const picture = await pictureOf(tab, ".range-slider");
  const thumb = 16, page = background(picture), free = [], busy = [0];
  for (let hour = 8.5; hour < 17; hour++) {
    const x = Math.round(thumb + (picture.width - 2 * thumb) * (hour - 8) / 9);
    const ink = picture.pixels.filter((it, i) => i % picture.width === x && contrast(it, page) >= 3);
    (from < hour && hour < to ? free : busy).push(ink.length);
  }

  const isRight = free.every(it => it === free[0] && it > Math.max(...busy));
  check(isRight, `${theme}: the slider doesn't show ${from}:00–${to}:00`);
}

// Hiding a mark has to make a plain difference from one of its ends to the other.
async function checkMarks(tab, theme, selector) {
  const setOpacity = (selector, position, opacity) => {
    document.querySelectorAll(selector)[position].style.opacity = opacity;
  };
  for (const [position, name] of await matches(tab, selector)) {
    const shown = await pictureOf(tab, selector, { position });
    await tab.run(setOpacity, selector, position, "0");
    const columns = differences(shown, await pictureAt(tab, shown.clip));
    await tab.run(setOpacity, selector, position, "");
    const extent = Math.max(...columns) - Math.min(...columns) + 1;

    // A stop's mark can cover the end of a walk.
    check(extent >= Math.max(1, shown.width - 4), `${theme}: the timeline loses "${name}"`);
  }
}

await withTab(async tab => {
  await tab.resize(1280, 900);
  for (const theme of ["light", "dark"]) {
    await tab.emulate({ theme, isForced: true });
    await tab.open("children", miaAndAna(8, 17));
    await checkChoices(tab, theme, ".answers label");
    await checkSlider(tab, theme, 8, 17);
    await checkChoices(tab, theme, ".days label");
    await tab.open("pickups", miaAndAna(8, 17));
    await checkMarks(tab, theme, ".part-morning, .free");
  }
});
