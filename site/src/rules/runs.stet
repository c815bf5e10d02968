// Turns a department's booked days into waves. suggestion.stet says where this comes in.
import ./desk { Desk }
import ./pacing { NumberedWave, Step }

// Batches of one department, each of which starts on the last day of the one before. They have to
// share waves. `left_over` counts the last one's phones that the calendar has no room for.
pub data Run { department: Text, steps: List<Step>, left_over: Int, is_one_job_in_time: Bool }

// The number of the desk day after its last.
pub fn Run.end(self) -> Size { @steps[@steps.size - 1].number + 1 }

// Adds a job that starts on the run's last day.
pub fn Run.extend(edit self, steps: [Step], left_over: Int) {
  edit shared = @steps[@steps.size - 1]
  shared = Step { ..steps[0], count: shared.count + steps[0].count }
  @steps.extend(steps[1..])
  @left_over = left_over
  @is_one_job_in_time = false
}

// A batch may have left room for another that then went elsewhere. If so, one wave will do.
pub fn Run.waves(self, all: [Run], help_desk: Desk) -> List<NumberedWave> {
  (first, phones) = (@steps[0].number, @steps.sum(it => it.count))
  limits = @steps.map(it => help_desk.limit(it.number))
  is_alone = all.count(it => it.steps[0].number < @end() and first < it.end()) == 1
    and @steps.map(it => help_desk.room[it.number]) == limits
  if @is_one_job_in_time and is_alone and pacing.can_finish(phones, limits) {
    return [NumberedWave { first, last: @end() - 1, size: phones }]
  }

  pacing.waves(@steps)
}
