# Seven Riders, Three Weeks

Direct a cycling team through a generated tour of 21 stages, at a terminal. Your captain is the third strongest of eight for his weight, so to win you have to spend his six helpers: to shelter him, feed him, chase his rivals and set up his attacks. What they spend today, they'll miss tomorrow.

    stet build
    tmp/main                       # a new tour
    tmp/main --seed 7 --weeks 1    # a short one, which is the same each time

Type an order on each line, and an empty line to ride to the next radio bulletin. `help` lists them all. This plays a first stage:

    guard eklund ferro
    go 40
    fetch g
    go 10
    auto

`auto` hands the rest of the stage to your assistant. He's competent, but he seldom wins a tour.

A rider on `mark` answers every contender's attack. To watch just one rival, contender or not, say `mark costa on simonet`. Costa then goes with Simonet when he attacks or follows an attack, chases when he's up the road, and otherwise sits in.

Each week has a time trial, where fresh legs are worth seconds. The first is for teams, which are timed on their fourth rider, and the others are for single riders.

## What's proved
The first five are about `Race.ride_furlong`, which the game calls for every furlong, and hold for any orders on any road. src/rules.stet defines their terms. No order changes a rider's clock, energy or food.

- **Each rider makes one move a furlong,** and his clock goes on by just the time that it takes. The only other change to a clock is that a guard in a group ahead of his leader's waits for him. Nobody is ever lifted up the road.
- **Nobody spends more energy than he has.** His move is priced at the cost of the road. All work above a crawl comes out of his fuel, all work above his threshold also comes out of his burst, and neither goes below zero. Burst refills when he's below his threshold, by no more than he held back. Fuel rises only by a ration that he carried, or that a teammate in his group has just fetched. He eats one whenever he has one and has room, and just that one leaves his pocket.
- **Shelter comes from the same group.** Each rider is in exactly one group, which ends at just the gaps of more than three seconds between those who started together. In a time trial, no group spans two teams or two single riders. A group rides as one pack, apart from its attackers and those who follow them, who make a second. A rider is sheltered only if another of his pack takes turns in the wind, and that rider stays with the pack. He has more than a bunch's 38% only if one of his own guards stays too.
- **A rider who can't afford the pace drops back.** One rider at the front sets a pack's pace. Each of the others keeps up with him and pays for it, or else is slower than him and has no shelter. The one exception is a rider at most three seconds ahead of him, who may drift back to him. Nobody is dropped from a pace that he could ride alone, unless he's easing, or is a guard whose leader isn't in the pack.
- **A guard never drops his own leader.** While he's taking turns in the wind in his leader's pack, the leader stays with it.
- **Only the guards who stay count toward a leader's cover,** and a rider who can afford the pace in his shelter isn't dropped, unless he's easing. These two are about `pack.plan`, which is proved to get each rider's true weight, legs, clock and team. That it gets the right job for each order is only tested, apart from what's said of markers here: a plain marker whose group is taken to be chasing is proved to get a flat-out job, unless a guard of his who isn't hungry has one.
- **A marker who has a man follows and chases only him.** He joins an attack just when it's fast enough to follow, and his man is in his group and is making it or following it. On a road stage, if his man is in another group and ahead, he gets a flat-out job, unless a guard of his who isn't hungry has one. Otherwise, and always in a time trial, his job is to sit in, or to ride flat out if he's alone in his pack. Only the player's riders have a man, and he's always a rival. How long a marker keeps his man, and that a guard takes over the chase only behind the favorites and off the climbs, are only tested.
- **A hungry rider doesn't hold others to his crawl, apart from his own guards.** Leave out the hungry and their guards, and a pack goes at least as fast as the slowest of the rest would roll along. For a guard who isn't hungry, his own leader and fellow guards are among that rest. A rider who isn't hungry drifts back below that pace only if one of the rest is working behind him. This is about `pack.plan` too. That the pace is the middle rider's, and that the hungry don't slow a faster rotation of others, are only tested.
- **Overall times are the exact sum of stage times.** Clocks start each stage at zero, and at the line each rider gets one time and one place. On a road stage, that's the time of the first rider in his group, and a place behind all of the earlier groups. His total is always the sum of his times in the results, which never change once they're in, and the standings list everyone in the order of those sums.
- **In a team trial, nobody gets a better time than his team's.** That's its fourth rider's, and it goes to him, to those ahead of him and to the rest of his group. A later group gets its first rider's time, and a single rider gets his own. Places go by those times before rounding, and then by each rider's own clock.
- **Fatigue carries over.** Nothing lowers it during a stage, and a rider starts each stage with more than half of what he finished the last one with.
- **Looking at the race doesn't change it,** and nor does a line that's refused. Which lines count as looking is only tested.

The proofs take the cost of the road (`Road.work`), a rider's threshold, the amounts of shelter, the pace at which he'd roll along, and whether an attack is fast enough to follow, as they're written. They say nothing about a call that panics.

## What's only tested
Those five formulas; how fast a pack otherwise chooses to go, and that a rider alone is no faster on `sit` than on `lead`; that riding tires a rider, and that a night eases him; that in a time trial a rider's clock and energy depend on nobody who didn't start with him; which groups chase, and what else each order does; the contenders, form, the route and the rivals' tactics; the order of places within a group on a road stage, the fairness of the draw in a dead heat, and ties overall; and all that's printed. src/race.tests also checks most of the first five rules after every furlong of generated races, and test/run.sh plays whole tours, and adds up the printed times. test/ties.sh counts how many of 100 tours end with the first two level, and test/same_tours.sh checks that 20 tours on `auto` print what they did before a marker could have a man.

The ranges of numbers and indexes are checked at run time wherever they aren't proved. So is each order that a car gives, since a trial allows no `fetch`, one for single riders allows no `guard`, and only the player's `mark` can name a man.

## The code
From the road up, in src/: `road` and `legs` are the physics and a rider's energy, `groups` says who is with whom, `pack` plans one pack's furlong, `race` is a stage, `director` is the rival cars, and `tour` joins the days. `command` and `game` talk to the player, through `radio`, `splits`, `briefing` and `scoreboard`. The longer lemmas are in src/proofs/.
