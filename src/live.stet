// The patrol's state, as all the tasks and threads share it.
import tasks
import ./patrol { Patrol }

pub const camera_released = tasks.Notify.new()

pub locked port Live = Patrol {
  set_link,
  note_position,
  is_free,
  find_camera,
  custody_of,
  hold,
  release,
  set_danger,
  orders,
  permit_move,
  note_move,
  note_move_answered,
  excuse_brief_absence,
  begin_visit,
  label,
  end_visit,
  make_room,
  forget_pictures,
  note_unwanted_file,
  report,
}
