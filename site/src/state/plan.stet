// The exercise that's open, and the moment of it that the figure shows.
import ../book/contents { Chapter }
import ../rules/route { ticks_per_second }

pub var chapter = Chapter.clerk
pub var tick = 0

pub live exercise = @chapter.exercise
pub live last_tick = @exercise.fitting.timetable.leaves_at * ticks_per_second

pub fn show_tick(wanted: Int) { @tick = wanted.clamp(0, @last_tick) }
