# Seven Riders, Three Weeks

Direct a cycling team through a generated tour of 21 stages, at a terminal. Your captain is the third strongest of eight for his weight, so to win you have to spend his six helpers: to shelter him, feed him, chase his rivals and set up his attacks. What they spend today, they'll miss tomorrow.

    stet build
    tmp/main                       # a new tour
    tmp/main --seed 7 --weeks 1    # a short one, which is the same each time

Type an order on each line, and an empty line to ride to the next radio bulletin. `help` lists them all. This plays a first stage:

    guard eklund ferro
    go 40
    fetch g
    go 10
    auto

`auto` hands the rest of the stage to your assistant. He's competent, but he seldom wins a tour.

A rider on `mark` answers every contender's attack. To watch just one rival, contender or not, say `mark costa on simonet`. Costa then goes with Simonet when he attacks or follows an attack, chases when he's up the road, and otherwise sits in. That's refused in a time trial, since rivals start apart.

Each week has a time trial, where fresh legs are worth seconds. The first is for teams, which are timed on their fourth rider, and the others are for single riders.

## What's proved
A stage is ridden a furlong at a time, and each rider has his own clock. A *group* is riders who started together, with no gap of more than three seconds, so it can be a long line. It rides as one *pack*, apart from its attackers and those who follow them, who make a second. A rider is *easing* if he's on `ease`, or is a guard whose leader isn't in his pack.

**In every furlong,** for any orders on any road (`Race.ride_furlong`, in the terms of src/rules.stet):
- **Time passes only by riding.** A rider's clock goes on by just the time that the furlong takes him, except that a guard in a group ahead of his leader's first waits for him. Nobody is lifted up the road, and no order changes a rider's clock, energy or food.
- **Nobody spends more energy than he has.** All work above a crawl comes out of his fuel, and all work above his threshold also comes out of his burst. Neither goes below zero. Below his threshold, burst refills by no more than he holds back.
- **Fuel comes only from food.** A rider eats one ration whenever he has one and has room. He gets more only when a teammate in his group finishes a fetch.
- **Shelter comes from the same group.** Each rider is in exactly one group, and in a time trial no group spans two teams or two single riders. He's sheltered only if another of his pack takes turns in the wind and stays with it, though that rider may be behind him. He has more than a bunch's 38% only if one of his own guards stays too.
- **A rider who can't afford the pace drops back.** One rider in the wind sets a pack's pace. Each of the others keeps up and pays for it, or else loses time and has no shelter. But one who's up to three seconds ahead may drift back to him. Unless he's easing, nobody is dropped from a pace that he could ride alone.
- **A guard never drops his own leader.** While he's taking turns in the wind in his leader's pack, the leader stays with it.
- **A marker who has a man follows only him.** He joins an attack just when it's fast enough to follow, and his man is in his group and is making it or following it. Only the player's riders have a man. He's always a rival who started with them, so nobody has one in a time trial.

**In the plan for each pack** (`Race.members` and `pack.plan`), which is made from each rider's true weight, legs, clock and team:
- **A leader has the same cover when he's easing as when he's sitting in.** If he has any shelter from the pack, he also has the cover of just those guards of his who are set to give it, and who stay. A leader who's set to do anything else has none, and nor does any other rider.
- **Shelter keeps a rider in the pack.** He's dropped only from a pace that he can't afford in his shelter, cover included, or, if he's easing, one that's too hard for him in it.
- **A marker who's behind is set to chase,** as if on `push`, unless a guard of his who isn't hungry is chasing. For a plain marker, that's when his group counts as behind the favorites. For one with a man, it's when that man is in a group ahead. At any other time, a marker with a man is set to sit in, or to push if he's alone in his pack.
- **A hungry rider doesn't hold others to his crawl, apart from his own guards.** Leave out the hungry and their guards, and a pack goes at least as fast as the slowest of the rest would roll along. A rider who isn't hungry drifts back below that pace only if one of the rest is working behind him. If he's a guard, "the rest" includes his leader and fellow guards.

**Over the tour:**
- **Overall times are the exact sum of stage times.** Clocks start each stage at zero, and each rider gets one time for it, rounded down to whole seconds. A stage's result never changes once it's in, and the standings list everyone in the order of the sums.
- **On a road stage, a group shares its first rider's time,** and is placed behind all earlier groups.
- **In a team trial, nobody gets a better time than his team's.** That's its fourth rider's, and it goes to him, to those ahead of him and to the rest of his group. A later group gets its first rider's time.
- **In a trial for single riders, each gets his own time.** In both kinds of trial, places go by the times before rounding, and then by each rider's own clock.
- **Fatigue carries over.** Nothing lowers it during a stage, and a rider starts each stage with more than half of what he finished the last one with.
- **Looking at the race doesn't change it,** and nor does a line that's refused.

The proofs say nothing about a call that panics. They also take these formulas as they're written: the cost of the road, a rider's threshold, what he can afford, what's too hard when he's easing, when he's hungry or has room to eat, the amounts of shelter, the pace at which he'd roll along, and whether an attack is fast enough to follow.

## What's only tested
- **Those formulas,** and that riding tires a rider and a night eases him.
- **Your lines.** That an order reaches the riders you name, with the man you name; how long it lasts; and which lines count as looking.
- **What else each order does.** That includes when a leader is set to sit in or ease and a guard to give cover, how hard a rider goes when he's set to chase, which groups count as behind the favorites, and that a guard takes over his leader's chase only there, and off the climbs.
- **How fast a pack chooses to go,** beyond the rules above: that it rolls at its middle rider's pace, that the hungry don't slow a faster rotation of others, and that a rider alone is no faster on `sit` than on `lead`.
- **That in a time trial,** a rider's clock and energy depend on nobody who didn't start with him.
- **Sprints and ties.** The order of places within a group on a road stage, the fairness of the draw in a dead heat, and ties overall.
- **The contenders, form, the route, the tactics of the rivals and the assistant, and all that's printed.** The radio's news of who has a gap, who is back with the favorites and how many are in their group is tested on generated groups.

src/race.tests also checks most of the rules of a furlong on generated races, and test/run.sh plays whole tours, and adds up the printed times. test/ties.sh counts how many of 100 tours end with the first two level, and test/same_tours.sh checks that 20 tours on `auto` print what they did when their checksums were taken.

The ranges of numbers and indexes are checked at run time wherever they aren't proved. So is each order that a car gives, since a trial allows no `fetch`, one for single riders allows no `guard`, and only the player's `mark` on a road stage can name a man.

## The code
From the road up, in src/: `road` and `legs` are the physics and a rider's energy, `groups` says who is with whom, `pack` plans one pack's furlong, `race` is a stage, `director` is the rival cars, and `tour` joins the days. `command` and `game` talk to the player, through `radio`, `splits`, `briefing` and `scoreboard`. The longer lemmas are in src/proofs/.
