# Seven Riders, Three Weeks

This is a game for the terminal, in which you direct a cycling team through a generated tour of 21 stages. Eight teams of seven take part, and the rider with the lowest total time wins. Your captain, Arden, is only the third strongest of the eight captains for his weight. To win, you have to spend his six helpers: to shelter him, feed him, chase his rivals and set up his attacks. What they spend today, they'll miss tomorrow.

## How to play
Build the game with `stet build`, and run `tmp/main` to start a new tour. Add `--weeks 1` or `--weeks 2` for a shorter one. There are no saved games, but the same `--seed`, the same length and the same lines of input replay a tour exactly.

You type one line at a time. An order names some of your riders, in full or by their initials, or as `helpers` or `all`.

| Type | To have them |
|-|-|
| `sit WHO` | shelter behind others, and hold the pace for as long as they can |
| `guard WHO` | take the wind for your leader, and tow him back if he's dropped |
| `lead WHO` or `push WHO` | take turns at the front, steadily or flat out |
| `attack WHO` | jump clear of their group |
| `mark WHO` | sit in, but follow a rival contender's attack, and chase if they're dropped |
| `mark WHO on NAME` | watch just that rival, contender or not: follow him when he attacks or follows an attack, and chase when he's in a group ahead |
| `fetch WHO` | ride a mile with no shelter, and then feed the teammates in their group |
| `ease WHO` | let a hard pace go, and save their legs for tomorrow |

An empty line rides to the next radio bulletin, and `go 10` rides ten miles, though urgent news cuts either short. `auto` hands the rest of the stage to your assistant, who is competent but seldom wins a tour. `leader costa` has your guards work for Costa instead. `help` lists everything that you can type, and `quit` or the end of input ends the game.

Each week has a time trial, where fresh legs are worth seconds. The first is for teams, which are timed on their fourth rider, and the others are for single riders.

### An example
Run `tmp/main --seed 7 --weeks 1`, and type these four lines. They give Arden two guards, ride 40 miles, send Garay for food and ride ten more.

    guard eklund ferro
    go 40
    fetch g
    go 10

The last line prints this:

    Radio, mile 41: Garay* brings food for 6 teammates.

    --- Stage 1, mile 50, 52 to go ---
      A  front  Sandoval, Reyes and Walsh
      B  +2:14  53 riders, with all the contenders; 4 teams working
    Road: level, tailwind. In 49 miles: crosswind for 3 miles.
      Rider                Grp  Order  Shelter  Burst      Fuel       Food  Fatigue
    > Arden   captain      B    mark       56%  ##### 100  ####.  74     2       2%
      Brandt  climber      B    sit        38%  ##### 100  ####.  87     2       6%
      Costa   climber      B    sit        38%  ##### 100  ####.  87     2       6%
      Duval   all-rounder  B    sit        38%  ##### 100  ####.  79     2       5%
      Eklund  engine       B    guard      28%  ####.  78  ####.  84     1       8%
      Ferro   engine       B    guard      28%  ####.  77  ####.  81     1       8%
      Garay   sprinter     B    sit        38%  ####.  88  ####.  73     2       8%

The radio's news comes first, and marks your riders with a star. Then the bulletin lists the groups, which are lettered from the front, each with its gap to the first. A gap of more than three seconds ends a group. Here three riders have broken away, and lead the bunch by 2 minutes and 14 seconds, while four teams work to catch them. The *contenders* are the riders who might still win the tour, and the group with most of them is called the *favorites*.

The table shows your own riders, with `>` beside your leader. Grp is each rider's group, and Order is what he's doing.
- **Shelter** is the share of the air's drag that he's spared. A large bunch gives 38%. Eklund and Ferro give up some of theirs to raise Arden's to 56%, and that extra is called *cover*.
- **Burst** is his short reserve, out of 100. Attacks and hard paces drain it, and it refills when the pace eases. Without it, he's dropped from any pace that he can't hold steadily.
- **Fuel** is his energy for the day, out of 100. Below 30 he's *hungry* and fades, and with none he crawls.
- **Food** is the number of rations in his pocket. He starts with one, carries at most two, and eats them without being told. Only a fetch brings more.
- **Fatigue** costs him power, and a night takes away only a quarter of it. Arden has 2% so far, and his guards have 8%.

Type `auto` to let the assistant finish the stage. You'll see its result, the overall standings and the next day's road.

## What's proved
`stet prove` shows that these rules hold for any orders on any road. A stage is ridden a furlong (an eighth of a mile) at a time. Each group rides as one *pack*, except that its attackers and those who follow them make a second. A rider is *easing* if he's on `ease`, or is a guard whose leader isn't in his pack.

**Energy**
- Nobody spends more than he has. Work above a crawl comes out of fuel, and work above a rider's steady limit also comes out of burst. Burst refills by no more than he holds back.
- On the road, fuel comes only from eating. A rider eats a ration whenever he has one and has room, and gets more only when a teammate in his group finishes a fetch.
- Nothing lowers fatigue during a stage, and more than half of it carries into the next.

**Shelter and pace**
- Each rider is in exactly one group. In a time trial, it holds only riders who started with him.
- He's sheltered only if another rider of his pack takes turns in the wind and stays with it. He has more than 38% only if one of his own guards stays too.
- A leader who's set to sit in or ease, and has any shelter, has the cover of just those guards of his who are set to give it, and who stay. Nobody else has any.
- One rider in the wind sets a pack's pace. Each of the others keeps up and pays for it, or else loses time and has no shelter. One who's up to three seconds ahead may drift back to him.
- A rider is dropped only if he can't afford the pace in his shelter, cover included, or if he's easing and it's too hard for him there.
- A guard who's taking turns in the wind never drops his own leader from their pack.
- The hungry don't hold others to their crawl, apart from their own guards. A rider who isn't hungry, and who stays in a pack with others, goes at least as fast as the slowest of his company would roll along, unless one of them is working behind him. His company is all of the pack but the hungry and their guards. If he's a guard, it also has his own leader, and his fellow guards who aren't hungry.

**Marking**
- A marker who has a man joins an attack just when it's fast enough to follow, and his man is in his group and is making it or following it. Only your riders have a man, and he's always a rival who started with them.
- A marker who's behind is set to chase, unless a guard of his who isn't hungry is chasing. That means behind his man's group if he has one, and otherwise in a group that counts as behind the favorites. At any other time, a marker with a man is set to sit in, or to push if he's alone in his pack.

**Times and results**
- A rider's clock goes on by just the time that each furlong takes him, except that a guard in a group ahead of his leader's first waits for him.
- Overall times are the exact sum of stage times, which are read off the clocks and rounded down to whole seconds. A result never changes once it's in, and the standings list everyone in the order of the sums.
- On a road stage, a group shares its first rider's time, and is placed behind all earlier groups.
- In a team trial, the fourth rider's time goes to him, to those ahead of him and to the rest of his group. A later group gets its first rider's time. In the other kind of trial, each rider gets his own. In both, places go by the times before rounding, and then by each rider's own clock.
- No order changes a rider's clock, energy or food. Looking at the race changes nothing, and nor does a line that's refused.

The proofs say nothing about a call that panics. They also take the formulas as they're written: the cost of the road, a rider's steady limit, what he can afford, what's too hard when he's easing, when he's hungry or has room to eat, the amounts of shelter, the pace at which he'd roll along, and whether an attack is fast enough to follow.

## What's only tested
`stet test --scripts` runs examples, generated races and whole tours. These things rest on those tests alone:
- those formulas, and that riding tires a rider and a night eases him;
- that an order reaches the riders you name, with the man you name, how long it lasts, and which lines count as looking;
- what an order sets a rider to do, beyond the rules above, such as when a leader sits in or eases, when a guard gives cover or takes over a chase, how hard a chase is, and which groups count as behind the favorites;
- how fast a pack chooses to go, beyond the rules above, and that a rider alone is no faster on `sit` than on `lead`;
- that in a time trial, a rider's clock and energy depend on nobody who didn't start with him;
- sprints, dead heats and ties overall;
- the contenders, form, the route, the tactics of the rivals and the assistant, and all that's printed, including the radio's news.

Wherever the range of a number or an index isn't proved, it's checked as the game runs. So is the rule that a car gives only the orders that the stage allows.

## The code
NOTES.md has the finer rules. These are the modules in src/, from the road up:
- `road` and `legs` are the physics and a rider's energy, and `groups` says who is with whom.
- `pack` plans one pack's furlong, with its pace and its shelter in src/pack/.
- `race` is a stage. Its orders, marking, guarding, planning and food each have a file in src/race/.
- `director` is the rival cars and the assistant, `finish` judges a stage, and `tour` joins the days.
- `command` and `game` talk to the player, through `radio`, `splits`, `briefing` and `scoreboard`.

The main claims are on `Race.ride_furlong`, `Race.members`, `pack.plan`, `finish.judge` and `Tour`. To read them, start with src/race/rules.stet and src/pack/rules.stet, which define their terms. The longer lemmas are in src/proofs/.

Tests sit beside the code that they check, and share src/fixtures.tests. src/race/referee.tests is a slow model of most of a furlong's rules. The scripts in test/ play whole tours: they add up the printed times, count how many tours end level, and check that 20 tours on `auto` still print the same text.
