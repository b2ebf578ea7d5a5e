Orders. Name riders by their initials if you like, or say 'helpers' or 'all'.
  sit WHO      Shelter in the wheels, and hold the pace for as long as possible.
  mark WHO     Sit in, but follow a contender's attack, and chase if dropped.
  mark WHO on NAME
               Sit in, but follow just that rival, and chase if he's ahead.
  guard WHO    Take the wind for your leader. If he's dropped, wait and tow him.
               He gets no cover while he leads, pushes, attacks, chases or
               fetches, so his guards may tire themselves for nothing.
  lead WHO     Take turns at the front, at a steady pace.
  push WHO     Take turns at the front, flat out. At the line, it's a lead-out.
  attack WHO   Spend most of a full burst to jump clear, then keep riding.
  fetch WHO    Ride a mile with no shelter, then feed teammates in that group.
  ease WHO     Let a hard pace go, and save the legs for tomorrow.
  leader NAME  Choose the rider that your guards work for.

Riding. Orders stand until you change them, or the stage ends.
  go [MILES]    Ride to the next bulletin. An empty line does the same.
  auto [MILES]  Let your assistant direct, to the finish or for some miles.

Looking.
  status, route, tour, standings, results [STAGE], times NAME, help, quit

Time trials. Each team or rider starts alone, and there's no sprint or 'fetch'.
  In a team time trial, a team's time is its fourth rider's. It goes to his
  group and to those ahead of him. A later group gets its first rider's time.
  In the other kind, each rider gets his own time, and there's no 'guard'.
  Rivals start apart, so 'mark WHO on NAME' is refused. Plain 'mark' works.

Burst pays for attacks and hard paces, and refills when the pace eases.
Fuel runs down all day. Riders eat the food they carry, and fade below 30.
Fatigue costs power, and a night takes away only a quarter of it.
Shelter matters most on the flat, and a guard matters most in a crosswind.
A rider who fetches on a descent or in a fast bunch may never get back.
The more riders share the work, the faster their group goes.
