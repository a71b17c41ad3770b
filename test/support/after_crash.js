// Looks for what before_crash.js left. The first tune has 104 notes, and 85 without its melody.
async function check() {
  const count = () => document.querySelector("#lost-count")?.textContent ?? "";
  await until(() => count().endsWith(" of 85 notes"), "the change is still there after a crash");
}
