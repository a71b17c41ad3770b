// For ../largest.py. Every player has a note on every step of 16 bars, at the slowest tempo and with
// the thinnest slices. A `mark` of 16 rescues all but the melody.
function largestLink(mark = 0) {
  const notes = [];
  for (let step = 0; step < 256; step++) {
    const players = [16, 64, 96, 97, 98, ...Array.from({ length: 15 }, (_, row) => 32 + row)];
    for (const player of players) notes.push(player | mark, step, 1);
  }

  const bytes = [32, 60, 0, 0, 9, 4, 6, 7, 8, 1, 1, 5120 / 256, 0, ...notes];
  return btoa(String.fromCharCode(...bytes)).replaceAll("+", "-").replaceAll("/", "_").replaceAll("=", "");
}

async function checkRescues() {
  const hasRescued = (count, when) =>
    until(() => document.querySelectorAll(".rescues li").length === count, `${when} leaves ${count} rescued`);
  await click("Rescue Hat at bar 16, beat 4¾");
  await hasRescued(1, "Rescue");
  location.hash = `song=${largestLink(16)}`;
  await click("Replace");
  await hasRescued(4864, "opening the link");
  await click("Release Hat at bar 16, beat 4¾");
  await hasRescued(4863, "Release");
}

async function check() {
  const count = () => document.querySelector("#lost-count")?.textContent ?? "";
  const hasNotes = (notes, when) => until(() => count().endsWith(` of ${notes} notes`), `${when} leaves ${notes} notes`);
  await hasNotes("104", "opening the page");
  location.hash = `song=${largestLink()}`;
  await hasNotes("5,120", "opening the link");

  let download;
  const createObjectURL = URL.createObjectURL;
  URL.createObjectURL = (blob) => createObjectURL((download = blob));
  await click("Save as WAV");
  await until(() => download?.size === 44 + 64 * 48_000, "the WAV file lasts 64 seconds");

  await click("Steamroll it");
  await chooseUpTo(8);
  await click("Copy");
  await click("Delete");
  await hasNotes("2,560", "Delete");
  await click("Hear the whole band");
  await click("Insert before");
  await click("Paste");
  await hasNotes("2,880", "Paste");
  await chooseUpTo(7);
  await click("Duplicate");
  await hasNotes("5,120", "Duplicate");
  await checkRescues();
}
