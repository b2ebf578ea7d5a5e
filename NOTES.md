# Notes

## What must always hold
1. A rider gets shelter only from others in the same group, who stay with it. A leader's cover comes only from his own guards who stay with him, and it's the same on `ease` as on `sit`.
2. A rider who can't hold his group's pace drops back, and only gets back by riding.
3. Nobody spends more energy than he has, and on the road he gains fuel only by eating a ration.
4. Overall times are the exact sum of stage times, and the lowest total leads.
5. Burst refills on the road, but fatigue only eases overnight, and some of it carries into tomorrow.
6. A line that's refused changes nothing, and looking at the race doesn't change it.
7. A hungry rider never holds back one who isn't hungry, other than his own guards.
8. Alone, with the same legs on the same road, a rider is never faster on `sit` than on `lead`.
9. No rider's chance in a sprint depends on where he or his team is listed.
10. In a time trial, a rider's clock and energy depend only on the road, and on the legs and orders of those who started with him.
11. In a team trial, nobody gets a better time than his team's.
12. When the radio says that a rider is back with the favorites, or how many are in their group, that's true of the favorites at that mile.

## Other rules
- There are eight teams of seven. A week has seven stages and ends on a summit, and there's a rest day between weeks, which counts as a second night.
- A gap of more than three seconds ends a group. At the line of a road stage, a whole group gets its first rider's time, in whole seconds, and a sprint decides the places. A dead heat, for any place, is settled by a draw that gives each of those riders the same chance. There are no time bonuses.
- An overall tie goes to the lower sum of stage places, and then to the better place in the latest stage.
- A rider who's behind those doing the work closes up by at most 4% of a furlong's time. One who's up to three seconds ahead of them drifts back to them, and one who's further ahead holds their pace. But one who isn't hungry doesn't sit up for the hungry or their guards, unless he guards the same leader. He keeps the pace that the pack would have without them, until they reach him.
- A long line of riders is sheltered wherever in it the workers are, even at its tail.
- The contenders are named each morning: the overall leader, and each captain (and the player's leader) who's within eight minutes of the best captain. The favorites are the group with the most contenders.
- The player's leader starts each road stage marking, and the others sitting. The choice of leader lasts from day to day, and a guard who's made leader marks instead. After `auto MILES`, the assistant's last orders stand.
- A group's attackers, and the markers who follow them, ride apart from the rest of it, and shelter only each other. A marker follows only while the attack is faster than the rest of the group. If he then can't hold it, he's in the wind on his own.
- An attack lasts three furlongs. Then the rider leads, or in a time trial or the last 15 miles pushes, until he's told otherwise. After a fetch, he goes back to his earlier order, or if that was an attack, goes on as he would from the attack.
- A leader has cover on `sit`, on `ease`, and on `mark` unless he's chasing. On `ease`, he lets a pace go if it's too hard for him with that cover. He has none while he's leading, pushing, attacking, chasing or fetching, though a guard beside him still gives up shelter.
- To give cover, a guard needs half his burst, and has to hold the pace. A third guard adds none. A guard who's behind his leader, or whose leader has gone with an attack, eases, and one in a group ahead is beside him from the next furlong, with no burst back for the wait. A guard sets no pace that his leader can't hold on a wheel.
- A marker who's alone rides flat out, and so does a plain marker behind the favorites. Behind the favorites and off the climbs, a leader leaves any chase to a guard beside him, unless the guard is hungry.
- A group where nobody works rolls at its middle rider's pace, or the stronger's of two, which may be slower than a rider alone. Hungry riders, and the guards of a hungry leader who's in the pack, aren't counted, unless that leaves nobody. Even then, the pack is never slower than it would be if left to one leader and his guards who aren't hungry. If the hungry or their guards offer to work, they take turns only when that makes the pack no slower.
- A rider alone who's sitting or fetching rides just the pace that he would on `lead`, on any road.
- Each rider starts with one ration, carries at most two, and eats one at the end of any furlong when he has room, after any food has been handed out.
- A rider with no fuel crawls to the finish. Nobody abandons, and there's no time limit.
- After the first stage, each rider's form on the day is up to 1.2% above or below his usual power, and isn't shown.
- Bulletins come every five miles, and then with 10, 8, 6, 4, 2 and 1 to go. After a stop at an odd number under ten, they come every two miles down to three, and then every mile. Urgent news cuts `go` short, but not `auto`.
- The radio's news of gaps, catches, drops and returns goes by the group that has most of the contenders who were the favorites a mile ago. A contender who was among them or behind them, and is now ahead of that group, "has a gap", which is urgent. Any other rider who goes past gets no line, and nor does a contender just because the favorites' title passes to a group behind him. A contender or a rider of the player's is "back with the favorites" if he has reached that group from behind, and it's still the favorites. "The race splits" when eight or more riders fall behind it, but the number that's left is the size of whichever group is now the favorites.
- A radio line about more than six riders names only the contenders and the player's riders, however many they are, and counts any others: "and 9 others", "and 1 other", or with nobody to name, "11 riders". It keeps its names in the order that a short line would have, except that a catch of more than six goes by the order on the road. The list of groups has its own rule: it names a group of up to four, and the contenders in a larger one.
- The radio says that a team is working if a rider of theirs, told to lead or push, took a turn in the last furlong. Of riders who top a climb together, the first is one who was in the wind.
- The Shelter column is from the last furlong, so a rider who has just been left alone can still show some.
- There are no saved games. A seed and the same lines of input replay a tour exactly.
- The end of input ends the game, as `quit` does.

### Marking one rival
- `mark WHO on NAME` gives each of those riders one rival as his man, and can be given at any point of a road stage. It needs at least one of the player's riders before `on`, and just one name after it, typed as for `times`. No other order takes `on`. The reply and the Order column read "mark Simonet", which widens the team's table from 79 columns to as many as 87. While he's fetching, it reads "fetch".
- He follows only his man, contender or not: when they're in one group, and the man attacks or follows an attack, even one by the marker's own teammate.
- He chases whenever his man is in another group and ahead of him, wherever the favorites are. Otherwise he sits in, unless he's alone. Guards chase only behind the favorites, whoever their leader is marking.
- He keeps his man until he gets another order, even plain `mark`, or the stage ends. A change of leader changes nobody's man.
- After a fetch he goes back to the same man, even if the assistant sent him, or took over while he was fetching. Rivals and the assistant give only plain `mark`.

### Time trials
- One of each week's second to sixth stages is a time trial, for teams in week one and for single riders after that. The other six are two flat stages, two in the hills and two in the mountains. A trial is 15 to 20 miles long, counting its one hill of a mile or two and the descent.
- A starter is a team or a single rider. Each is timed from its own start, and no group spans two starters.
- In a team trial, all seven start on `push`. In the other kind, the leader starts on `push` and the rest on `sit`.
- Each starter's first group takes the place of the favorites, even if it's one rider who has attacked. A plain marker behind it chases, and a guard tows his leader there. In the first group, a guard only gives cover.
- `fetch` and `mark WHO on NAME` are refused in any trial, from that morning to the finish, and `guard` in one for single riders.
- Rivals and the assistant ride a team trial to win it: all push, but those ahead of the fourth rider's group sit up once they're off the hill. A leader behind that group is towed by the helpers beside him and any that the team can spare, and always by at least one. If he's dropped but not that far back, the helpers ahead wait for him.
- In a trial for single riders, their contenders push, one helper may push for the stage, and the rest ease, even a rival leader who's no longer a contender. The assistant has the player's current leader push, contender or not.
- A single rider gets his own time. A team's time is its fourth rider's, and goes to him, to those ahead of him and to the rest of his group. A later group gets its first rider's time. All are rounded down to whole seconds, and a gap between two starters is the difference of their rounded times.
- There's no sprint. Places go by those times before rounding, then by each rider's own clock, and then by the draw.
- A team trial's result lists the teams before the riders, each where its best rider is placed. The first rider's team wins, and that counts as one stage win.
- A bulletin compares the starters' times at that mile: the eight teams by their fourth riders and then the player's groups, or else the best three riders, the contenders and the player's riders. Starters who are exactly level share a place. Groups are lettered from the front of their own starter.
- The radio reports only the player's riders attacking, being dropped from the team's first group, getting back to it or going hungry. It's urgent if the leader is dropped or hungry. The time check gives the best starter, and the place and gap of the player's team or leader.
