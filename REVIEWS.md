# Reviews

## 2027-01-09, at 6529dec

One bug. A shot is given as size, aim, power.

### Bug: a browser that's killed loses the last minute of play, stars included

- **Input:** In a new Chromium profile, win First Flick with 20, -16°, 70%, and wait 8 seconds. Choose Harvest Feast, and fill A, B and C with 12, -18°, 45%; 24, -20°, 80%; and 36, -16°, 100%. Wait 20 seconds. Kill all of the browser's processes with SIGKILL, as a force quit does. Start it on the same profile, and open the page.
- **Right answer:** Harvest Feast, with three cups made and three flicks. The ticket asks for the game back "when I open the page again in the same browser", and README.md promises that with no such exception.
- **What it did:** It opened on First Flick's card of stars. The banquet was gone, without a word.
- **Stars go too.** Win First Flick as above, wait 8 seconds, and win Cold Snap with 33, 14°, 85%. The total shows 6 / 48. Kill the browser 10 seconds later, and it comes back as 3 / 48.
- **Its extent:** The banquet was also lost after a wait of 2 seconds, but not after 70. Nothing was lost when only the tab crashed or was closed, or when the browser quit normally. I saw this in desktop Chromium, and had no real phone to try.

### For the owner to decide

- **A notice covers a phone's controls.** At 390 by 664, with site data blocked, win First Flick and press "Next dish". "Your changes couldn't be saved on this device" lies over Size, Flick and Reheat, and a tap on Flick does nothing. It stays until Dismiss is pressed, and then play goes on.
- **A round that the browser refuses is lost with no warning,** as README.md says. With storage full, I won First Flick and reloaded, and got it back with no flicks. Only the unsaved stars bring a notice.
- **One bad entry costs every star.** With the stars edited by hand to `{"best":{"Cold Snap":3,"Bank Shot":4}}`, they all count as none. If a won round is kept too, merely opening the page saves over them, and the old text is left only under "scorebook.unread". I found no way for play to write such an entry.
- **A very long round can be thrown away by one key,** as README.md says. With 20,000 flicks kept, First Flick showed meanwhile with no sign that a round was on its way, and W replaced the kept round. 3,000 flicks were back in under a second, so few players could meet this.
- **A drop can cover a cup's range on a phone,** as README.md says. On Just a Pinch at 390 by 664, 39, 11°, 23% rests as 37 over half of the 4 in "2–4". The ticket still gives the range.

### What else I tried, and found right

- **The built page, in Chromium:** reloading during a pull, during each shot of three recipes, after a win and on eight specials; Back, with and without the browser's page cache; two tabs that each earn stars, and a worse win after a better; Ctrl+R and Cmd+R, which don't reheat; keys in the menu and on a card that has come back; blocked and full storage; Carving Fork's gauge on a desktop and a phone; and 300 random steps.
- **The rules, from a caller of my own:** 118,000 random rounds of up to ten flicks on the 16 dishes, with drops merged to as much as 377. I saw no drop leave the griddle or jump a rim, and no shot took 15 seconds. One round in 20 was written and replayed, and each came back the same. All 9,999 specials exist, and start at rest on hot metal.
- **What's called proved:** in a scratch copy, `stet prove` still passed with six slips made at once. They wiped the stars before each save, garbled the saved round, replayed it on another dish's griddle, left it off the page, put a wrong amount on the tag, and moved the line at 200°C. README.md now lists those jobs as only tested.

## 2027-01-09, at f8b60d2

Five bugs, the last two small. The code hasn't changed since the review above, so I looked elsewhere: at presses that come late or twice, small windows, and long rounds. I saw each in the built page, in desktop Chromium. Phones were emulated.

### Bug 1: a second tap on a slow Menu picks a dish unseen, and the round is lost

- **Input:** At 390 by 664, with touch, a pixel ratio of 3 and the CPU slowed four times, fill A, B and C of Harvest Feast with 12, -18°, 45%; 24, -20°, 80%; and 36, -16°, 100%. Tap Menu. Nothing appears for over a second, so tap it again after 0.6 or 0.9 seconds.
- **Right answer:** The banquet is still there. Both taps were made on Menu, and README.md has only Reheat or choosing a dish replace a round.
- **What it did:** The second tap chose Cinnamon Swirl, which the player hadn't yet been shown. That replaced the kept round, so the three cups, the flicks and the rows' shots were gone for good.
- **Its extent:** A double tap within half a second is harmless. At full speed the menu took about 0.4 seconds to appear, so a later tap lands on a dish that's in view. At 1280 by 800, no dish lies over Menu.

### Bug 2: a press on Hurry can flick another drop

- **Input:** On a fresh Table for Two, flick 17, -23°, 70%. About 1.5 seconds later, just before the drop reaches A, press the button while it says Hurry, and let go after a tenth of a second. A mouse or a finger will do.
- **Right answer:** One flick. The player pressed Hurry, and a pull that begins during a shot takes none.
- **What it did:** It flicked again: "2. Size 17 arrived in B as 9. Too dry!" That spends the banquet's par and wears its bridge, so the recipe's 37, -25°, 70% then boiled away. Only Reheat mends it.

### Bug 3: in a small window, the heat's key covers the card's buttons

- **Input:** At 640 by 512, or 620 by 500, win First Flick with 20, -16°, 70%, and click the middle of "Next dish".
- **Right answer:** Both of the card's buttons can be read, and Cold Snap starts.
- **What it did:** The colored bar lies across "Cook it again" and "Next dish", hiding most of their words, and the click does nothing. Enter works, if it's pressed before that click.
- **Its extent:** The same happens on a sideways phone at 568 by 260. At 667 by 280 and 780 by 290, the bar covers a third and a fifth of "Next dish", and a tap on its middle works.

### Bug 4: the newcomer's note flashes back at each flick

- **Input:** With no stars, at 1280 by 800, miss First Flick with 20, 90°, 30%, and flick again.
- **Right answer:** The note has gone since the first flick, and nothing below the griddle moves.
- **What it did:** At each later flick, "Pull back anywhere on the griddle" came back for one frame, and the heat's key jumped 32 pixels down and back.

### Bug 5: a shot can take far more than 20 seconds

- **Input:** On a fresh Second Helping, flick 40, 170°, 30% fourteen times.
- **Right answer:** README.md says, as tested, that a shot on a dish or a banquet takes under 20 seconds.
- **What it did:** The drops gather into one of 505, and the last shot took 27 seconds to boil it away. From a caller of my own, the 46th flick of 40, 100°, 10% on Carving Fork took 91 seconds of the game's time. A player can hurry such a shot, so the owner may prefer to change the sentence.

### For the owner to decide

- **On a phone, a banquet's menu opens with no Close in view.** At 390 by 664 it's scrolled to the current dish, and only a thin strip round it is outside. Choosing that highlighted dish looks like the way back, but starts it afresh without asking, as README.md says. On a keyboard, Enter twice on Menu does the same.
- **A finger can hardly read the heat.** Holding it on the griddle gives no reading. Sliding it does, but that's a pull, and flicks when it lifts. At 390 by 664 the reading is also about 250 pixels below the screen.
- **With forced colors, as in a high-contrast theme,** the gauge's ranges and the colors of the heat's key vanish. The griddle and the ticket's numbers are still right.
- **The letter keys follow the layout.** With a Russian one, the key in W's place does nothing. The sliders still work.

### What else I tried, and found right

- **The built page:** going Back to a tab with other dials after a second tab has played; Enter held on Menu; Caps Lock; a pull let go outside the window; turning the phone, and freezing the tab, in mid-shot; the card in 19 windows, from 320 by 200 to 2560 by 1300, where it also runs off the left edge in some that are 600 wide or less; and memory over 60 flicks and openings of the menu.
- **The rules, from a caller of my own:** 9,600 rounds of up to 60 flicks on the 16 dishes, and 40,000 of up to 8 on 2,000 specials. No drop left the griddle, and no cup took any drop but the flicked one. In 15,000 more rounds that piled up to 50 flicks into one drop, none jumped a rim. Just a Pinch can't be won by the short way with sizes 8 to 10, as its tip says.
