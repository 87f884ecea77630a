#!/usr/bin/env node
// Checks where each character of a phone number is drawn. The page's text has them in the right
// order even when the browser draws them backwards.
import { check, withTab } from "./support/chromium.mjs";
import { adult, child, familyOf } from "./support/family.mjs";

// Runs in the page. Returns the letters, digits and plus signs of each match as they're drawn, from
// left to right and line by line.
function readAsDrawn(selector) {
  return [...document.querySelectorAll(selector)].map(element => {
    const drawn = [];
    const nodes = document.createTreeWalker(element, NodeFilter.SHOW_TEXT);
    while (nodes.nextNode()) {
      for (const found of nodes.currentNode.data.matchAll(/[\p{L}\p{Nd}+]/gu)) {
        const range = new Range();
        range.setStart(nodes.currentNode, found.index);
        range.setEnd(nodes.currentNode, found.index + found[0].length);
        const box = range.getBoundingClientRect();
        drawn.push({ character: found[0], x: box.x + box.width / 2, y: box.y + box.height / 2 });
      }
    }

    drawn.sort((a, b) => Math.abs(a.y - b.y) > 8 ? a.y - b.y : a.x - b.x);
    return drawn.map(it => it.character).join("");
  });
}

const dialed = phone => phone.replace(/[^\p{Nd}+]/gu, "");

// A Hebrew or Arabic name has its first letter on the right.
function fromTheLeft(name) {
  const letters = name.match(/\p{L}/gu);
  return (/\p{sc=Hebrew}|\p{sc=Arabic}/u.test(name) ? letters.reverse() : letters).join("");
}

async function checkSheets(tab, contacts) {
  const adults = contacts.map(([name, phone], i) => adult(10 + i, name, { phone }));
  await tab.open("print", familyOf([child(1, "Mia")], adults));

  const each = contacts.map(([name, phone]) => fromTheLeft(name) + dialed(phone));
  const calls = each.map((_, i) => `MiaFoxesIfyoureheldupcall${each.toSpliced(i, 1).join("or")}`);
  for (const [media, width] of [["screen", 1280], ["screen", 320], ["print", 688]]) {
    await tab.emulate({ media });
    await tab.resize(width, 800);
    const drawn = await tab.run(readAsDrawn, "dd:nth-of-type(3), [aria-label$=list] footer p");
    for (const [i, right] of [each.join(""), ...calls].entries()) {
      check(drawn[i] === right, `${media} at ${width}: sheet ${i + 1} reads ${drawn[i]}`);
    }
  }
}

// Some have the marks of direction that come with text that's pasted, and not always in pairs.
const names = ["Ana", "דנה כהן", "أحمد حسن", "山田 花子", "\u202bרות", "\u2069\u202eגיל", "\u2067ليلى"];
const phones = [
  "+972 50 123 4567",
  "(077) 00-900.105",
  "+٩٧١ ٥٠-١٢٣ ٤٥٦٧",
  "۰۹۱۲ ۳۴۵ ۶۷۸۹",
  "߀߁߂ ߃߄߅",
  "\u202a٠٥٠ ١٢٣ ٤٥٦٧\u202c",
  "\u200f\u202b+972 50 765 4321",
  "\u2067050 246 8135",
];

// A number can also be typed among words, in its own field or in a child's notes.
async function checkAmongWords(tab, phone, words) {
  const typed = `${words} ${phone} ${words}`;
  const adults = [adult(10, "Ana", { phone: typed }), adult(11, "Ben")];
  await tab.open("print", familyOf([child(1, "Mia", { notes: typed })], adults));
  const drawn = (await tab.run(readAsDrawn, ".sheet :is(dd, footer p)")).join("|");

  // The note is on all three sheets, and Ana's number is on two.
  const right = fromTheLeft(words) + dialed(phone) + fromTheLeft(words);
  check(drawn.split(right).length - 1 === 5, `"${typed}" is out of order on a sheet`);
}

// A field's characters can't be measured, so it's compared with one that marks each group as
// coming to the right of the last.
async function checkField(tab, phone) {
  const pictures = [];
  for (const typed of [phone, phone.replaceAll(" ", "\u200e ")]) {
    await tab.open("adults", familyOf([], [adult(10, "Ana", { phone: typed })]));
    pictures.push((await tab.send("Page.captureScreenshot")).data);
  }

  check(pictures[0] === pictures[1], `"${phone}" is out of order in its field`);
}

await withTab(async tab => {
  await checkSheets(tab, [
    ["דנה כהן", "+972 50 123 4567"],
    ["أحمد حسن", "07700 900105"],
    ["Ana", "٠٥٠ ١٢٣ ٤٥٦٧"],
  ]);

  // Each name comes before each number, and after it.
  for (const turn of phones.keys()) {
    await checkSheets(tab, names.map((name, i) => [name, phones[(i + turn) % phones.length]]));
  }

  await tab.emulate({ media: "print" });
  await tab.resize(1600, 800);
  for (const phone of phones) {
    for (const words of ["at home", "רק בערב", "هاتف العمل"]) {
      await checkAmongWords(tab, phone, words);
    }
  }

  await tab.emulate({ media: "screen" });
  for (const phone of ["+972 50 123 4567", "٠٥٠ ١٢٣ ٤٥٦٧"]) await checkField(tab, phone);
});
