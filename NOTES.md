# Notes

## What must always hold
1. A rider gets shelter only from others in the same group, who stay with it. A leader's cover comes only from his own guards who stay with him, and it's the same on `ease` as on `sit`.
2. A rider who can't hold his group's pace drops back, and only gets back by riding.
3. Nobody spends more energy than he has, and on the road he gains fuel only by eating a ration.
4. Overall times are the exact sum of stage times, and the lowest total leads.
5. Burst refills on the road, but fatigue only eases overnight, and some of it carries into tomorrow.
6. A line that's refused changes nothing, and looking at the race doesn't change it.
7. A hungry rider never holds back one who isn't hungry, other than his own guards.
8. Alone, with the same legs on the same road, a rider is never faster on `sit` than on `lead`.
9. No rider's chance in a sprint depends on where he or his team is listed.
10. In a time trial, a rider's clock and energy depend only on the road, and on the legs and orders of those who started with him.
11. In a team trial, nobody gets a better time than his team's.
12. When the radio says that a rider is back with the favorites, or how many are in their group, that's true of the favorites at that mile.

## Other rules

### The tour
- A week has seven stages: two flat, two in the hills, two in the mountains and a time trial, which is one of its second to sixth. It ends on a summit. There's a rest day between weeks, which counts as a second night.
- The contenders are named each morning: the overall leader, and each captain (and the player's leader) who's within eight minutes of the best captain.
- After the first stage, each rider's form on the day is up to 1.2% above or below his usual power, and isn't shown.
- On a road stage, a sprint decides the places within a group. In any stage, a dead heat for any place is settled by a draw that gives each of those riders the same chance.
- An overall tie goes to the lower sum of stage places, and then to the better place in the latest stage.
- There are no time bonuses. Nobody abandons, and there's no time limit.

### Orders
- The player's leader starts each road stage marking, and the others sitting. After `auto MILES`, the assistant's last orders stand.
- The choice of leader lasts from day to day. A guard who's made leader marks instead.
- An attack lasts three furlongs. Then the rider leads, or in a time trial or the last 15 miles pushes, until he's told otherwise.
- After a fetch, a rider goes back to his earlier order, or if that was an attack, goes on as he would from the attack.

### Pace
- A pack where nobody works rolls at its middle rider's pace, or the stronger's of two, which may be slower than a rider alone. A rider alone who's sitting or fetching rides just the pace that he would on `lead`, on any road.
- A rider who's behind those doing the work closes up by at most 4% of a furlong's time. One who's up to three seconds ahead of them drifts back to them, and one who's further ahead holds their pace.
- A group can be a long line, and it's sheltered wherever in it the workers are, even at its tail.

### Food and hunger
- A rider eats at the end of a furlong, after any food has been handed out.
- Hungry riders, and the guards of a hungry leader who's in the pack, don't slow it:
  - They aren't counted for its middle rider, unless that leaves nobody. Even then, the pack is never slower than it would be if left to one leader and his guards who aren't hungry.
  - If they offer to work, they take turns only when that makes the pack no slower.
  - A rider who isn't hungry doesn't drift back to them, unless he guards the same leader. He keeps the pace that the pack would have without them, until they reach him.

### Guards
- A guard in a group ahead of his leader's is beside him from the next furlong, with no burst back for the wait. One who's behind his leader, or whose leader has gone with an attack, eases.
- Beside his leader and behind the favorites, a guard chases, whoever the leader is marking. He sets no pace that the leader can't hold on a wheel. Off the climbs, a leader who's marking leaves any chase to him there, unless the guard is hungry.
- Beside his leader anywhere else, a guard gives cover, for which he needs half his burst. A third guard adds none.
- A leader takes cover on `sit`, on `ease`, and on `mark` unless he's chasing. He has none while he's leading, pushing, attacking, chasing or fetching, though a guard beside him still gives up shelter.

### Markers
- A marker chases as if on `push`, and one who's alone always rides that way. A plain marker chases behind the favorites, and one with a man chases only for him, wherever the favorites are.
- A marker follows an attack only while it's faster than the rest of the group. If he then can't hold it, he's in the wind on his own. He goes with his man even after his own teammate's attack.
- `mark WHO on NAME` can be given at any point of a road stage. It needs at least one of the player's riders before `on`, and just one rival's name after it, typed as for `times`. No other order takes `on`, and the assistant never names a man.
- A marker keeps his man until the stage ends or he gets another order, even plain `mark`. A change of leader changes nobody's man. Nor does a fetch, even if the assistant sent him, or took over while he was fetching.
- The reply and the Order column read "mark Simonet", so the team's table can be from 79 to 87 columns wide. While he's fetching, it reads "fetch".

### Bulletins
- Bulletins come every five miles, and then with 10, 8, 6, 4, 2 and 1 to go. After a stop at an odd number under ten, they come every two miles down to three, and then every mile. Urgent news doesn't stop `auto`.
- The list of groups names a group of up to four, and the contenders in a larger one. Behind the favorites, it leaves out any group with no contender and none of the player's riders, and counts those riders as "off the back".
- A team is said to be working if a rider of theirs, told to lead or push, took a turn in the last furlong.
- The Shelter column is from the last furlong, so a rider who has just been left alone can still show some.

### The radio
- Its news of gaps, catches, drops and returns goes by the group that has most of the contenders who were the favorites a mile ago. So a contender gets no line just because the favorites' title passes to a group behind him.
  - A contender who was in that group or behind it, and is now ahead of it, "has a gap", which is urgent. Any other rider who goes past gets no line.
  - A contender or a rider of the player's is "back with the favorites" if he has reached that group from behind, and it's still the favorites.
  - "The race splits" when eight or more riders fall behind it.
- A line about more than six riders names only the contenders and the player's riders, however many they are, and counts any others: "and 9 others", "and 1 other", or with nobody to name, "11 riders". Its names are in the same order as a short line's, except that a catch of more than six goes by the order on the road.
- Of riders who top a climb together, the first is one who was in the wind.
- In a time trial, it reports only the player's riders attacking, being dropped from the team's first group, getting back to it or going hungry. That's urgent if the leader is dropped or hungry. The time check gives the best starter, and the place and gap of the player's team or leader.

### Time trials
- A trial is 15 to 20 miles long, counting its one hill of a mile or two and the descent.
- A starter is a team or a single rider, and each is timed from its own start. Its first group takes the place of the favorites, for guards and markers alike, even if it's one rider who has attacked.
- In a team trial, all seven start on `push`. In the other kind, the leader starts on `push` and the rest on `sit`.
- `fetch` and `mark WHO on NAME` are refused in any trial, from that morning to the finish, and `guard` in one for single riders.
- Rivals and the assistant ride a team trial to win it: all push, but those ahead of the fourth rider's group sit up once they're off the hill. A leader behind that group is towed by the helpers beside him and any that the team can spare, and always by at least one. If he's dropped but not that far back, the helpers ahead wait for him.
- In a trial for single riders, they have their contenders push, and the assistant has the player's current leader push too. One helper may push for the stage, and everyone else eases.
- A team trial's result lists the teams before the riders, each where its best rider is placed. The first rider's team wins, and that counts as one stage win.
- A bulletin compares the starters' times at that mile: the eight teams by their fourth riders and then the player's groups, or else the best three riders, the contenders and the player's riders. Starters who are exactly level share a place, and a gap between two is the difference of their rounded times. Groups are lettered from the front of their own starter.
