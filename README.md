# Seven Riders, Three Weeks

Direct a cycling team through a generated tour of 21 stages, at a terminal. Your captain is the third strongest of eight, so to win you have to spend his six helpers: to shelter him, feed him, chase his rivals and set up his attacks. What they spend today, they'll miss tomorrow.

    stet build
    tmp/main                       # a new tour
    tmp/main --seed 7 --weeks 1    # a short one, which is the same each time

Type an order on each line, and an empty line to ride to the next radio bulletin. `help` lists them all. This plays a first stage:

    guard eklund ferro
    go 40
    fetch g
    go 10
    auto

`auto` hands the rest of the stage to your assistant. He's competent, but he seldom wins a tour.

## What's proved
- **Nobody spends more energy than he has.** Each move is priced at the cost of the road, and is one that the rider can afford. All work above a crawl comes out of his fuel, all work above his threshold also comes out of his burst, and neither goes below zero.
- **Shelter comes from the same group.** Among riders who cover a furlong together, one is sheltered only if another of them is taking turns in the wind. No group has a gap of more than three seconds. That only riders from one group are sent down the road together, and that whoever gives shelter stays with them, is only tested.
- **A rider who can't afford the pace drops back.** His move is slower than the group's pace, and has no shelter. One who can afford it isn't dropped, unless he's easing.
- **Overall times are the exact sum of stage times.** Each stage's result is added once for each rider, and the standings list everyone in the order of those sums.
- **Fatigue carries over.** Riding never lowers it, and a rider starts each stage with more than half of what he finished the last one with.
- **Looking at the race doesn't change it,** and nor does a line that's refused.

## What's only tested
The physics and the refilling of burst; what each order does; that each move is applied once, to the right rider; the route, the rivals' tactics, the sprint and the timing at the line; and all that's printed. test/run.sh plays whole tours, and adds up the printed times. The ranges of numbers and indexes are checked at run time wherever they aren't proved.

## The code
From the road up, in src/: `road` and `legs` are the physics and a rider's energy, `pack` rides one group over a furlong, `race` is a stage, `director` is the rival cars, and `tour` joins the days. `command` and `game` talk to the player, through `radio`, `briefing` and `scoreboard`.
