// Prints plans, and compares what can be read on the sheets with what the screen shows.
import { withTab } from "./chromium.mjs";
import { readableSheets } from "./pdf.mjs";

// In inches.
const papers = { Letter: [8.5, 11], A4: [8.27, 11.69] };

// These three run in the page.
const settle = () => new Promise(done => requestAnimationFrame(() => requestAnimationFrame(() => setTimeout(done, 50))));

async function fillIn(entries, presses) {
  while (!document.querySelector(".answer")) await new Promise(done => setTimeout(done, 20));
  for (const label of presses) {
    [...document.querySelectorAll("button")].find(button => button.textContent.trim() === label).click();
    await new Promise(requestAnimationFrame);
  }

  for (const [id, text] of Object.entries(entries)) {
    Object.assign(document.getElementById(id), { value: text }).dispatchEvent(new Event("input", { bubbles: true }));
  }
}

// Each row, paragraph and other text that the plan has on the screen, apart from its controls.
function piecesShown() {
  const pieces = new Set();
  const texts = document.createTreeWalker(document.querySelector(".answer"), NodeFilter.SHOW_TEXT);
  while (texts.nextNode()) {
    const parent = texts.currentNode.parentElement;
    if (parent.checkVisibility({ opacityProperty: true }) && !parent.closest(".screen-only, figure button")) {
      pieces.add(parent.closest("tr, p") ?? texts.currentNode);
    }
  }

  return [...pieces].map(piece => piece.textContent.trim()).filter(text => text);
}

const squeezed = text => text.normalize("NFKC").replace(/\s/g, "");
const timesIn = (texts, piece) => texts.reduce((sum, text) => sum + text.split(piece).length - 1, 0);

// A plan has `entries` by their fields' ids, buttons to `press` first, and a window's `width`. It
// may name texts that it `has`. Whatever isn't whole on one sheet is reported, and fails the script.
export async function checkPrintouts(plans) {
  await withTab(process.env.SITE, async (address, { send, run }) => {
    async function resize(width, height) {
      await send("Emulation.setDeviceMetricsOverride", { width, height, deviceScaleFactor: 1, mobile: false });
      await run(settle);
    }

    // A drawing that's still moving isn't what a person would print.
    await send("Emulation.setEmulatedMedia", { features: [{ name: "prefers-reduced-motion", value: "reduce" }] });
    for (const { entries, press = [], width = 1280, has = [] } of plans) {
      await send("Page.navigate", { url: "about:blank" });
      await send("Storage.clearDataForOrigin", { origin: new URL(address).origin, storageTypes: "local_storage" });
      await send("Page.navigate", { url: address });
      await run(fillIn, entries, press);

      // A table draws only the rows that are in view.
      await resize(1280, 12_000);
      const shown = await run(piecesShown), expected = shown.map(squeezed);
      await resize(width, 800);
      for (const [paper, [paperWidth, paperHeight]] of Object.entries(papers)) {
        const { data } = await send("Page.printToPDF", { paperWidth, paperHeight });
        const sheets = readableSheets(Buffer.from(data, "base64"));
        const isLost = text => timesIn(sheets, squeezed(text)) < Math.max(1, timesIn(expected, squeezed(text)));
        for (const text of [...new Set([...has, ...shown])].filter(isLost)) {
          console.log(`${paper}, ${[...press, JSON.stringify(entries)].join(", ")}: can't read "${text}"`);
          process.exitCode = 1;
        }
      }
    }
  });
}
