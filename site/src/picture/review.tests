import ../rules/flight { Throw, fly }
import ../rules/geometry { Aim }
import ../rules/lessons { Topic }

test "a settled tracing lies on the chalk that it copied, to within half a pixel" (
  topic: Topic,
  moment: u16,
  aim: Aim,
) {
  lesson = Lesson(topic)
  ticks = List.filled_by(lesson.figure.marks.size, i => i).filter(i => lesson.figure.is_drawing(i))
  throw = Throw { thrower: 0, tick: ticks[moment % ticks.size], aim }
  tracing = Tracing(projection(lesson.figure, lesson.room, throw), progress_after(2.0))
  for i, point in fly(lesson.figure, lesson.room, throw).path {
    expect (tracing.place(point) - on_board(lesson.figure.marks[throw.tick + i].at)).length() < 0.5
  }
}
