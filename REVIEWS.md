# Reviews

## 2027-01-06, a second look, of f9e6529
The code is the same as in the review below, so its bugs and gaps are still open. I played the built
program where that review didn't, with `--seed 7` at 80 by 24 in an empty folder.

### Bugs, worst first
**1. `d` can drop another run's face, which I never saw, if I type while the screen is frozen.**
- Input: in run A, press `k`, 1, `k`, 2, `g`. In run B, in the same folder with `--seed 8`, press
  `g`, `d`, 1, `g`, `k`, 1. A still shows its old face in place 1. Run `flock . sleep 1.5` there, to
  stand for a busy run. In A, at four keys a second, press `d`, 1, and as nothing happens, again.
- Right: B's face stays, as it does after one `d`, 1. All four keys were pressed with the old face
  on the screen, and "`d` never drops a face other than the one that I see" (rule 12, and rule 9).
- Seen: "Dropped the face in place 1", and B's face was gone from the file, in 10 tries of 10. It
  had been on A's screen for about 2 ms. `u` does bring it back, but A has no reason to press it.
- `d`, 2, `d`, 1 does the same, also with no lock on a disk that takes 1.5 s to sync. Sent in one
  burst, as a slow connection may, it needs neither, and B's face is never drawn at all.

**2. In tmux, the keypad's Enter doesn't breed.**
- Input: run it in tmux 3.3a with no configuration, from a terminal whose keypad sends `ESC O q` for
  1 and `ESC O M` for Enter, as tmux asks it to. Press those two. Or, from another window, use
  `tmux send-keys KP1 KPEnter`. tmux hands that Enter on as a line feed.
- Right: generation 2. "Space or Enter" breeds (README.md and the help), and the same key does so
  outside tmux.
- Seen: face 1 is starred, but Enter does nothing, and there's no message. The main Enter works.

**3. Two messages are untrue after a disk error.** This one is slight, and nothing is lost.
- Input: under `strace -f -o /dev/null -e inject=fsync:error=EIO:when=2`, press `s`, 1.
- Right: either there's no file, or I'm told that there may be one, as for a keep that's in doubt.
- Seen: "Not saved", but face-1.txt is there, whole. Trying again makes a copy, face-2.txt.
- Input: with `when=4..5`, press `k`, 1, `g`, `d`, 1. The drop is "in doubt", and the face stays on
  the screen, though it has left the file. Press `d`, 1 again.
- Right: a message that the face is gone, and that `u` undoes it, which it does.
- Seen: "Another run had already dropped that face", with no other run, and no word of `u`.

### Known gaps, for the owner to decide
- **A folder that can't be locked can have no gallery,** even for a lone run. With
  `-e inject=flock:error=ENOLCK`, as some network folders answer, each keep is refused, and says so.
  Portraits are still saved. I had no real network folder to try.

### Tried, with nothing found
- The build from before `u` (6ece122) beside this one, for 12 seeds of 150 random commands. They
  ended on the same faces and the same gallery file, and the older build's galleries still open.
- SIGTERM, SIGHUP and SIGKILL during each of the two syncs of a keep, a drop, a `u` and a save. No
  other face was lost, and the next keep and save cleared away any temporary file.
- A full disk, a quota, a limit on file size, a gallery that can't be written, a removed working
  folder, and disks with no hard links, modes, attributes or folder syncs. strace faked most.
- Saving beside 50,000 portraits, and where face-N.txt is a pipe, a folder or a broken link.
- Ctrl-Z, `bg` and `fg` in tmux, also at a prompt and with a resize between, and then a tall save.
- Other values of TERM, the C locale, terminals of 0 by 0 and 1,000 by 1,000, piped input or output,
  the largest seed, bytes that aren't UTF-8, and Esc before `[`, `]`, `O`, `P` or `_`.
- 3,000 random keys with 300 resizes, and two idle minutes with 2,001 litters, in under 10 MB.

As the issue asked, I didn't check again what README.md calls proved.

## 2027-01-06, of 9970479
I played the built program on a terminal, with `--seed 7` at 80 by 24 in an empty folder, unless a
case says otherwise.

### Bugs, worst first
**1. A slow keep, save or `u` can fail with no message that anyone could read.**
- Input: make the disk stall for 4.5 s and then fail, as a bad stick or a network folder may, by
  running the program under
  `strace -f -o /dev/null -e inject=fsync:error=EIO:delay_enter=4500000:when=1`. Press `k`, 1, or
  `s`, 1. For `u`, use `when=5`, and press `k`, 1, `g`, `d`, 1 first.
- Right: I'm told why it failed (TICKET.md, NOTES.md), and the message stays "for 4 seconds or until
  the next plain key" (NOTES.md).
- Seen: the message showed for about 2 ms, and then the usual hints were back. Nothing was stored,
  so whoever quits now loses the face. A slow drop that succeeds loses its "u undoes it" likewise.
- With a sound disk: press `k`, 1, `g`, `d`, 1, run `flock . sleep 20` in that folder, and press
  `u`. "It's busy" stays for 2 s, not 4. With `uu` sent in one burst, it stays for 1 ms.

**2. Two runs that reach one gallery through a link can lose a face that was reported kept.**
- Input: `mkdir sub; ln -s sub/kept-faces.dat kept-faces.dat`. Start one run here, and one in sub
  with `--seed 8`. In the second, press `k`, 9. Then send `k`, 1 to both at once.
- Right: three kept faces, or a refusal. "A kept face stays in its place … until I drop it" (rule 9).
- Seen: both said "Kept face 1 in place 2", and the gallery had two faces, in 20 tries of 20. With
  `u` against a keep, "Brought the face back to place 2" was followed by an empty place 2.
- This will be rare. Nothing was lost with the keys 2 ms or more apart, or with both runs in one
  folder, which is the only sharing that the rules name.

**3. A folder in the gallery's place is called something else.** This one is slight.
- Input: `mkdir kept-faces.dat`, then `g`.
- Right: a message that it's a folder, or not a file.
- Seen: "The gallery can't be read: it's a pipe, a socket or a device that can't be used".

### Known gaps, for the owner to decide
Each is as NOTES.md says, but could hurt a user.
- **One keep can put a dropped face out of reach.** Keep faces 1 to 3, drop 2, and keep face 5. `u`
  says that place 2 is taken, though six places are empty. `d`, 2, `u` then brings back the newcomer,
  and face 2 is gone. The ticket says that I can "carry on, and use it later". This is NOTES.md's
  open question, and the likeliest way that I found to lose a face.
- **"That face is already kept" may mean a face that looks different.** With `--seed 8`, press `k`,
  1, 1, Space, `k`, 1. The child is narrower than the kept face, and isn't stored. `u` words the same
  case as "a face with the same features".
- **Stars are stuck while the gallery is damaged.** Star nine kept faces and a tenth on the screen,
  and overwrite the file. Space refuses ten favorites, and `g` won't open to unstar any kept one.
- **Some keys leave "Drop which face?" open,** though it says that any other key cancels. After `d`
  and the keypad's 5 without Num Lock (`ESC [ E`), 2 drops a face. A paste leaves it open too.
- **`d` works with no face in sight.** At 76 by 22, `d`, 1, `d`, 2 drops two, and `u` returns one.

### Tried, with nothing found
- The ticket's seven key sequences, for their messages and places, and the help at 77 by 22.
- 3,600 random commands, in pairs of runs that shared a folder, with every face and star checked
  against a separate model after each. They included 149 returns by `u`, and 76 refusals.
- Keeps at the same moment in one folder, 270 saves by three runs at once, and 30 kills in a stream
  of drops and returns.
- Syncs and renames that fail at once during `d` and `u`, and trying `u` again afterward.
- A gallery that's cut short, emptied, overwritten or moved away in mid-run, and links to it that
  dangle, loop or leave the folder.
- Terminals from 1 by 1 to 500 by 200, odd keys at a prompt, a hangup, bad seeds and no terminal.
- 9,000 generations, which took 23 s in all, and 3,000 litters from one nine.

I didn't try a real power cut.

### What's called proved
In a scratch copy, all 149 claims were still proved with these four slips made at once. The program
has none of them. README.md now lists those jobs as only tested.
- `load` returns an empty gallery, whatever sound file it read.
- `gallery_file.keep` answers "full" as soon as place 1 is taken.
- `gallery_file.drop` drops the face but answers that it didn't, so `u` has nothing to take back.
- `finish_dropping` doesn't take note of the new gallery, so the face and its stars stay on screen.

README.md also now says that Space may refuse when a starred face is gone, that a paste or an unknown
key leaves a prompt open, and that the tests of several runs are of runs in one folder.
