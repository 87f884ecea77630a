#!/usr/bin/env node
// Looks at the page's pixels in high contrast mode, which drops backgrounds and shadows. The least
// contrasts are WCAG's: 3 for a shape, and 4.5 for text.
import { check, withTab } from "./support/chromium.mjs";
import { adult, child, familyOf } from "./support/family.mjs";
import { background, contrast, differences, pictureAt, pictureOf } from "./support/pictures.mjs";

function miaAndAna(from, to) {
  const free = [{ days: ["monday", "friday"], from: from * 60, to: to * 60 }];
  return familyOf([child(1, "Mia")], [adult(10, "Ana", { free })]);
}

// Returns the position of each match, and something to call it by.
async function matches(tab, selector) {
  const names = await tab.run(
    selector => [...document.querySelectorAll(selector)].map(it => it.textContent || it.className),
    selector,
  );
  check(names.length > 0, `nothing matches ${selector}`);
  return names.entries();
}

async function checkChoices(tab, theme, choices) {
  const chosen = ":has(:checked), [aria-selected=true], [aria-pressed=true]";
  const page = theme === "light" ? 1 : 0;
  for (const isChosen of [true, false]) {
    const selector = `:is(${choices}):${isChosen ? "is" : "not"}(${chosen})`;
    for (const [position, name] of await matches(tab, selector)) {
      const picture = await pictureOf(tab, selector, { position, margin: -4 });
      const looksChosen = contrast(background(picture), page) >= 3;
      check(looksChosen === isChosen, `${theme}: "${name}" doesn't show whether it's chosen`);
      check(isLegible(picture), `${theme}: "${name}" is too faint`);
    }
  }
}

function isLegible(picture) {
  const behind = background(picture);
  return picture.pixels.some(pixel => contrast(pixel, behind) >= 4.5);
}

// The slider has to be thicker in the middle of each free hour than of any busy one, and alike in
// all the free ones.
async function checkSlider(tab, theme, from, to) {
  await tab.open("adults", miaAndAna(from, to));
  const picture = await pictureOf(tab, ".range-slider");
  const thumb = 16, page = background(picture), free = [], busy = [0];
  for (let hour = 8.5; hour < 17; hour++) {
    const x = Math.round(thumb + (picture.width - 2 * thumb) * (hour - 8) / 9);
    const column = picture.pixels.filter((_, i) => i % picture.width === x);
    const ink = column.filter(pixel => contrast(pixel, page) >= 3);
    (from < hour && hour < to ? free : busy).push(ink.length);
  }

  const isRight = free.every(it => it === free[0] && it > Math.max(...busy));
  check(isRight, `${theme}: the slider doesn't show ${from}:00–${to}:00`);
}

// Hiding a mark has to make a plain difference from one of its ends to the other.
async function checkMarks(tab, theme, selector) {
  const setOpacity = (selector, position, opacity) => {
    document.querySelectorAll(selector)[position].style.opacity = opacity;
  };
  for (const [position, name] of await matches(tab, selector)) {
    const shown = await pictureOf(tab, selector, { position });
    await tab.run(setOpacity, selector, position, "0");
    const columns = differences(shown, await pictureAt(tab, shown.clip));
    await tab.run(setOpacity, selector, position, "");
    const extent = Math.max(...columns) - Math.min(...columns) + 1;

    // Round ends are faint.
    check(extent >= Math.max(1, shown.width - 4), `${theme}: the timeline loses "${name}"`);
  }
}

async function checkReasons(tab, theme) {
  const reasons = "[role=option] small";
  for (const [position, name] of await matches(tab, reasons)) {
    const picture = await pictureOf(tab, reasons, { position });
    check(isLegible(picture), `${theme}: "${name}" is too faint`);
  }
}

async function checkMenus(tab, theme, isForced) {
  const menus = [["children", "#companion-3"], ["pickups", "[aria-label^='Who collects Zoe']"]];
  for (const [step, button] of menus) {
    await tab.open(step, busyFamily);
    await tab.run(selector => document.querySelector(selector).focus(), button);
    await tab.press("ArrowDown");
    await checkReasons(tab, theme);
    if (isForced) await checkChoices(tab, theme, "[role=option]");

    // In Zoe's menu this brings the focus to Ana, who has a clash.
    await tab.press("ArrowDown");
    await checkReasons(tab, theme);
  }
}

const monday = (...parts) => parts.map(part => ["monday", part]);

// Its Monday has each kind of mark that the timeline draws. Nobody may have Theo.
const busyFamily = familyOf(
  [
    child(1, "Mia", { booked: monday("morning", "lunch", "afternoon"), drop_off: "early" }),
    child(2, "Leo", { booked: monday("morning", "afternoon"), born: "2022-06-01" }),
    child(3, "Theo"),
    child(4, "Zoe", { companion: 1 }),
  ],
  [
    adult(10, "Ana", { approved_for: [1, 2, 4] }),
    adult(11, "Ben", { approved_for: [4] }),
    adult(12, "Cy", { approved_for: [] }),
  ],
);

const steps = [
  ["children", ".answers label"],
  ["sessions", ".cell"],
  ["adults", ".days label"],
  ["pickups", ".days [role=tab]"],
  ["print", ".segmented button"],
];

await withTab(async tab => {
  await tab.resize(900, 600);
  for (const theme of ["light", "dark"]) {
    await tab.emulate({ theme, isForced: true });
    for (const [step, choices] of steps) {
      await tab.open(step, miaAndAna(8, 17));
      await checkChoices(tab, theme, `.steps [role=tab], ${choices}`);
    }

    for (const [from, to] of [[8, 17], [8, 11], [10, 14], [16, 17]]) {
      await checkSlider(tab, theme, from, to);
    }

    for (const family of [miaAndAna(8, 17), busyFamily]) {
      await tab.open("pickups", family);
      await checkMarks(tab, theme, ".legend i, .stop .bib");

      // A stop's mark can cover the start of a walk.
      await tab.run(() => document.querySelectorAll(".stop").forEach(it => it.style.opacity = 0));

      // A drop-off or a last pickup that has its adult is only a name.
      await checkMarks(tab, theme, ".track > :is(.alone, :not(.arrival, .brief, .stop))");
    }

    await checkMenus(tab, theme, true);
    await tab.emulate({ theme });
    await checkMenus(tab, `ordinary ${theme}`, false);
  }
});
