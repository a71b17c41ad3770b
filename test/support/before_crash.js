// Changes the song, for ../crash.py. Chromium keeps local storage in memory for five seconds or more
// before it writes it, so the browser is killed sooner than that.
async function check() {
  await click("Clear melody");
  await until(() => control("Clear melody").disabled, "the melody is cleared");
  await new Promise((resolve) => setTimeout(resolve, 3000));
}
