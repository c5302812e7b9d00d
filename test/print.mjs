#!/usr/bin/env node
// The browser's own Print has to give every line of the day, from every screen. A page test can't
// show that, since the print styles alone don't break the page into sheets.
import assert from "node:assert/strict";
import { withTab } from "./support/browser.mjs";
import { textOf } from "./support/pdf.mjs";

const date = "2027-03-01";

// Every part has a booking in its usual layout, for 45 minutes on each hour from 07:00 to 20:00.
function fullDay(hallSizes) {
  const halls = hallSizes.map((size, id) => ({
    id,
    name: `Hall ${id}`,
    parts: Array.from({ length: size }, (_, index) => ({
      name: `Part ${id}.${index}`,
      seats: [["theatre", 20]],
      equipment: [],
      usual: "theatre",
    })),
  }));

  const bookings = [];
  for (let start = 7 * 60; start <= 20 * 60; start += 60) {
    for (const hall of halls) {
      for (const part of hall.parts.keys()) {
        const id = bookings.length + 1;
        const slot = { room: { hall: hall.id, first: part, last: part }, start, end: start + 45 };
        bookings.push({ id, title: `Talk (${id})`, slot, people: 4, layout: "theatre" });
      }
    }
  }

  return { diary: { building: { halls }, days: { [date]: bookings } }, bookings };
}

async function open(tab, diary) {
  const source = `localStorage.setItem("diary", ${JSON.stringify(JSON.stringify(diary))})`;
  await tab.send("Page.enable");
  await tab.send("Page.addScriptToEvaluateOnNewDocument", { source });
  await tab.visit();
  await tab.until(`document.querySelector(".board")`);
  await tab.evaluate(`
    const day = document.querySelector("[aria-label='Day shown']");
    day.value = "${date}";
    day.dispatchEvent(new Event("change", { bubbles: true }));
  `);
  await tab.until(`document.querySelector(".block")`);
}

async function printFrom(tab, screen) {
  const button = `[...document.querySelectorAll("[role=tab]")].find(it => it.innerText == "${screen}")`;
  await tab.evaluate(`${button}.click()`);
  await tab.until(`${button}.ariaSelected == "true"`);
  const { data } = await tab.send("Page.printToPDF");
  return textOf(Buffer.from(data, "base64"));
}

for (const hallSizes of [[3, 2, 1], [5, 5, 5]]) {
  const { diary, bookings } = fullDay(hallSizes);
  await withTab(process.env.SITE, async tab => {
    await open(tab, diary);
    for (const screen of ["Board", "Setup list", "Rooms"]) {
      const text = await printFrom(tab, screen);
      const printed = [...text.matchAll(/NothingtomoveTalk\((\d+)\)/g)].map(it => Number(it[1]));
      const complaint = `${screen} prints ${printed.length} of ${bookings.length} lines`;
      assert.deepEqual(printed, bookings.map(it => it.id), complaint);
    }
  });
}
