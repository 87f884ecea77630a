#!/usr/bin/env node
// Checks that every control shows when it has the focus, in high contrast mode.
import { check, withTab } from "./support/chromium.mjs";
import { adult, child, familyOf } from "./support/family.mjs";
import { differences, pictureAt, pictureOf } from "./support/pictures.mjs";

// Goes through the step by the Tab key, and compares each control with how it looks unfocused.
async function checkFocus(tab, theme) {
  const nameOfFocused = () => {
    const focused = document.activeElement;
    if (focused === document.body || focused.dataset.seen) return null;
    focused.dataset.seen = "true";
    return focused.ariaLabel || focused.id || focused.textContent || focused.type;
  };
  for (let count = 0; ; count++) {
    await tab.press("Tab");
    const name = await tab.run(nameOfFocused);
    if (name === null) return check(count > 5, `${theme}: Tab reaches only ${count} controls`);
    const focused = await pictureOf(tab, ":focus", { margin: 9 });
    await tab.run(() => document.activeElement.blur());
    const changed = differences(focused, await pictureAt(tab, focused.clip));
    check(changed.length >= 50, `${theme}: "${name}" doesn't show its focus`);
  }
}

const family = familyOf([child(1, "Mia"), child(2, "Leo")], [adult(10, "Ana"), adult(11, "Ben")]);

await withTab(async tab => {
  await tab.resize(900, 600);
  for (const theme of ["light", "dark"]) {
    await tab.emulate({ theme, isForced: true });
    for (const step of ["children", "sessions", "adults", "pickups", "print"]) {
      await tab.open(step, family);
      await checkFocus(tab, theme);
    }
  }
});
