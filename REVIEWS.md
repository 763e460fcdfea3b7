# Reviews

## 2027-01-09, at 6529dec

One bug. A shot is given as size, aim, power.

### Bug: a browser that's killed loses the last minute of play, stars included

- **Input:** In a new Chromium profile, win First Flick with 20, -16°, 70%, and wait 8 seconds. Choose Harvest Feast, and fill A, B and C with 12, -18°, 45%; 24, -20°, 80%; and 36, -16°, 100%. Wait 20 seconds. Kill all of the browser's processes with SIGKILL, as a force quit does. Start it on the same profile, and open the page.
- **Right answer:** Harvest Feast, with three cups made and three flicks. The ticket asks for the game back "when I open the page again in the same browser", and README.md promises that with no such exception.
- **What it did:** It opened on First Flick's card of stars. The banquet was gone, without a word.
- **Stars go too.** Win First Flick as above, wait 8 seconds, and win Cold Snap with 33, 14°, 85%. The total shows 6 / 48. Kill the browser 10 seconds later, and it comes back as 3 / 48.
- **Its extent:** The banquet was also lost after a wait of 2 seconds, but not after 70. Nothing was lost when only the tab crashed or was closed, or when the browser quit normally. I saw this in desktop Chromium, and had no real phone to try.

### For the owner to decide

- **A notice covers a phone's controls.** At 390 by 664, with site data blocked, win First Flick and press "Next dish". "Your changes couldn't be saved on this device" lies over Size, Flick and Reheat, and a tap on Flick does nothing. It stays until Dismiss is pressed, and then play goes on.
- **A round that the browser refuses is lost with no warning,** as README.md says. With storage full, I won First Flick and reloaded, and got it back with no flicks. Only the unsaved stars bring a notice.
- **One bad entry costs every star.** With the stars edited by hand to `{"best":{"Cold Snap":3,"Bank Shot":4}}`, they all count as none. If a won round is kept too, merely opening the page saves over them, and the old text is left only under "scorebook.unread". I found no way for play to write such an entry.
- **A very long round can be thrown away by one key,** as README.md says. With 20,000 flicks kept, First Flick showed meanwhile with no sign that a round was on its way, and W replaced the kept round. 3,000 flicks were back in under a second, so few players could meet this.
- **A drop can cover a cup's range on a phone,** as README.md says. On Just a Pinch at 390 by 664, 39, 11°, 23% rests as 37 over half of the 4 in "2–4". The ticket still gives the range.

### What else I tried, and found right

- **The built page, in Chromium:** reloading during a pull, during each shot of three recipes, after a win and on eight specials; Back, with and without the browser's page cache; two tabs that each earn stars, and a worse win after a better; Ctrl+R and Cmd+R, which don't reheat; keys in the menu and on a card that has come back; blocked and full storage; Carving Fork's gauge on a desktop and a phone; and 300 random steps.
- **The rules, from a caller of my own:** 118,000 random rounds of up to ten flicks on the 16 dishes, with drops merged to as much as 377. I saw no drop leave the griddle or jump a rim, and no shot took 15 seconds. One round in 20 was written and replayed, and each came back the same. All 9,999 specials exist, and start at rest on hot metal.
- **What's called proved:** in a scratch copy, `stet prove` still passed with six slips made at once. They wiped the stars before each save, garbled the saved round, replayed it on another dish's griddle, left it off the page, put a wrong amount on the tag, and moved the line at 200°C. README.md now lists those jobs as only tested.
