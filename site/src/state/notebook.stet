// The student's notebook, which the browser keeps between visits.
import json { Json }
import storage
import ../book/contents { Chapter }
import ../rules/notation { read_route, write_route }
import ../rules/route { Route, Stop }
import ./other_tabs

pub data Work { route: Text = "", is_passed: Bool = false, is_delivered: Bool = false }
Work is Json

live pages =
  storage.slot("trousers.work", Map<Text, Work>(), on.outside_change: other_tabs.catch_up())

live bookmark = storage.slot("trousers.bookmark", "")

// A tab that's frozen in the background doesn't hear the others save.
task read_on_return {
  loop {
    await Window.wait_for(["visibilitychange"])
    @pages.read_again()
  }
}

pub fn work_on(chapter: Chapter) -> Work { @pages.value.get(chapter.name) else Work {} }

pub fn route_for(chapter: Chapter) -> Route { read_route(work_on(chapter).route) else [] }

pub fn last_chapter() -> Chapter { Chapter.from_name(@bookmark.value) else Chapter.all[0] }

pub fn note_chapter(chapter: Chapter) { @bookmark.set(chapter.name) }

pub fn note_route(chapter: Chapter, stops: [Stop]) {
  @pages.change(it => it.get_or_insert(chapter.name, Work {}).route = write_route(stops))
}

// A mark that's been earned isn't lost by trying something else afterward.
pub fn note_marks(chapter: Chapter, is_clean: Bool, is_delivered: Bool) {
  @pages.change(it => {
    edit work = it.get_or_insert(chapter.name, Work {})
    if is_clean { work.is_passed = true }
    if is_delivered { work.is_delivered = true }
  })
}
