# Reviews

## 2027-01-09, after wheeling in at closing time
No bug was found. Each quoted command below is one line of input.

### For the owner to decide
1. **A held train that's too long isn't wheeled in, which can lose the game.** This is the open question in NOTES.md. On lot 190, easy, type `egwp`, `wsseep`, `ep`, and then `p` thirteen times. You hold J-C-N-F-D-I to the end, and get `Splash! J-C-N-F-D-I is afloat.` and `The computer wins, $11 to $0.` Wheeled in, it would win $21 to $11. Two tickets disagree here. The last says that it doesn't matter where a held train stands or which way it faces, yet those are just what decide whether six carts are too long. The one before says that such a train is never returned unless it's first unhooked. The player is warned by the rules and the prompt, and the hint in round 16, `unhook 1 pass`, wins $15 to $11.
2. **The hint in round 16 can miss a win.** NOTES.md lets it unhook only a train that's too long or hemmed in, and once in a turn. On lot 2490, hard, type `essgep`, `swep`, `wsep`, `swep`, `p`, `p`, `p`, `wsep`, `p`, `swep`, `sewp`, `eswp`, `sewp`, `eswp` and `sep`. The hint is `release west grab east pass`, which loses $16 to $6, while `eu1nnu1` captures the computer's train and wins $15 to $2. That was the only miss found in 504 games that reached round 16. In 500 made-up crowded lots, the hint also missed a defense worth $3 or more in 10. README.md says that it can misjudge.

### What was tried
- 1,700 whole games against the built program, on both levels, with every picture, prompt, announcement, score and verdict compared with a separate model of the rules. The player followed hints whole or a move at a time, built trains of up to eleven carts, blocked the bay, kept carts loose until closing time, and typed lines that had to be taken back. Nothing differed, and the slowest reply took 0.19 s.
- The computer's last turn, against every possible turn, including those that unhook. None was better. In a thousand games, neither it nor the hints parted the same two carts twice. In 15 of another 500 it stood still for five rounds or more, while the player's held train was in its way or held up carts that were.
- If you only pass, easy earns $3,864 and hard $4,766 on lots 1000 to 1199, and $3,830 and $4,769 on lots 5000 to 5199. Following the hints beats easy by $4,744 to $1,791 on lots 6000 to 6199.
- The ticket's cases 1 to 3, the largest and smallest seeds, bad options, capitals, CR LF, bytes that aren't text, odd forms of `unhook`, a line of 20 MB, input that's closed or cut short, and the game piped into itself.

## 2027-01-09, a second look
No bug was found, and there's nothing new for the owner to decide. The two points above still stand. Whole games were played by calling the game's own code from a scratch program, and some were replayed against the built one, as noted.

### What was tried
- **A real terminal.** Ctrl-D at the prompt and in the middle of a line, Ctrl-C, Ctrl-S and Ctrl-Q, stopping and continuing, a resize signal, a hangup, arrow keys, backspace and non-blocking input. Also eleven minutes idle at the prompt, and output left unread for over six. A folder as input and a full disk as output each end with a plain message.
- **README.md's steps.** `stet release` passes in a fresh clone, and its example on lot 3 is as shown. A random lot's number deals the same game when it's given to `--seed`.
- **The slowest reply.** Of 15,100 games, most with a player who hoards carts, the 80 with the widest search were replayed with a hint in every round. The slowest reply took 0.16 s. The widest 100 of 20,000 made-up lots, where both attendants hold trains of up to twelve carts, took 0.15 s at most.
- **The levels, on lots 20000 to 20509.** Hard beats easy by $12,408 to $4,378 when it moves first, and by $11,428 to $4,211 when it moves second. If you only pass, easy earns $9,767 and hard $11,904, and neither earns under $7 on any lot.
- **The endgame, in 5,100 games on those lots,** against five kinds of player. Whenever the computer or the hint passed up a turn that would have won at once, it won anyway. No hint in round 16 did worse, against the computer's reply, than another turn that it considers.
- **Trains left to the river.** In the 1,020 of those games that follow the hints, all replayed, a train of three or more that was yours at the prompt went in only twice, each time because the hints brought home another worth as much or more. Before round 16, the computer lost one of four or more in two of the 5,100, each time while it kept one of five.
- **Ways to type a line.** 174 games with unhooking printed just the same when retyped with a random mix of words, letters run together, capitals, tabs and counts such as `u02`.
