// The overall classification. There are no bonuses or penalties.
import ./finish { StageResult }
import ./roster { RiderId, everyone, field_size }

pub type Record {
  pub readonly stage_seconds: List<Size> = [],
  pub readonly total_seconds: Int = 0,
  pub readonly places: List<Int> = [],
}
  claim @total_seconds == @stage_seconds.sum()

pub fn Record.wins(self) -> Int { @places.count(place => place == 1) }

pub type Standings { pub readonly records: List<Record> }  // by id
  claim @records.size == field_size

pub fn Standings.new() -> Standings {
  claim every record in result.records { record.stage_seconds.is_empty() }

  Standings { records: List.filled(field_size, Record {}) }
}

fn Record.with_stage(self, seconds: Size, place: Int) -> Record {
  claim result.stage_seconds == @stage_seconds + [seconds]

  Record {
    stage_seconds: @stage_seconds + [seconds],
    total_seconds: @total_seconds + seconds,
    places: @places + [place],
  }
}

pub fn Standings.add(edit self, stage: StageResult) {
  require stage.seconds.size == field_size

  // Each rider gets his own time, once, and keeps his earlier ones.
  claim every id in 0..field_size {
    @records[id].stage_seconds == (old @records)[id].stage_seconds + [stage.seconds[id]]
  }

  @records = List.filled_by(field_size, id => {
    @records[id].with_stage(stage.seconds[id], stage.place_of(id))
  })
}

// A tie goes to the lower sum of stage places, and then to the better place in the latest stage.
pub fn Standings.ranking(self) -> List<RiderId> {
  claim is_permutation(result, everyone())
  claim every at in 1..result.size {
    @records[result[at - 1]].stage_seconds.sum() <= @records[result[at]].stage_seconds.sum()
  }

  everyone().sorted_by(id => {
    (@records[id].total_seconds, @records[id].places.sum(), @records[id].places.last() else 0)
  })
}

pub fn Standings.place_of(self, id: RiderId) -> Int {
  1 + (@ranking().find(id) else panic("every rider is ranked"))
}

// Before the first stage, nobody leads.
pub fn Standings.leader(self) -> RiderId? {
  if @records[0].places.is_empty() { none } else { @ranking()[0] }
}

// This is negative if the rider is ahead of the other.
pub fn Standings.seconds_behind(self, id: RiderId, other: RiderId) -> Int {
  @records[id].total_seconds - @records[other].total_seconds
}
