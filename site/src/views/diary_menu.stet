// Clearing bookings, and keeping a copy of them outside the browser.
import browser
import icons { Icon }
import uploads
import widgets/menus
import widgets/toasts
import ../rules/diary { Diary }
import ../state/calendar
import ../state/changing
import ../state/editing
import ../state/saved

fn download() {
  Files.download(File([saved.backup_text()], "folding-walls-{calendar.today}.json"))
  menus.close_popover()
}

fn tidy_away() {
  menus.close_popover()
  editing.close_if_unchanged()
}

action restore(file: File) {
  queue if running

  if await Files.read_text(file) is some(text) and Diary.from_saved(text) is some(backup) {
    tidy_away()
    changing.attempt(:restore(backup))
  } else {
    toasts.show("That file isn't a sound backup, so nothing was changed.", kind: :error)
  }
}

pub view DiaryMenu() {
  <menus.Popover class="ghost icon" aria-label="More" popup_label="Backups and clearing">
    view label() { <Icon name={icons.ellipsis}/> }
    <div class="diary-menu">
      <small>"Rooms and bookings are kept only in this browser."</small>
      <button class="ghost" on.click={download()}>
        <Icon name={icons.download}/>"Download a backup"
      </button>
      <uploads.FileButton
        class="ghost"
        accept=".json"
        multiple={false}
        on.files={for file in value { restore(file) }}
      >
        <Icon name={icons.upload}/>"Replace all with a backup"
      </uploads.FileButton>
      <button
        class="ghost danger"
        disabled={saved.day.is_empty()}
        on.click={
          tidy_away()
          changing.attempt(:clear_day(calendar.date))
        }
      >
        <Icon name={icons.eraser}/>"Clear this day"
      </button>
      <button
        class="ghost danger"
        disabled={not saved.diary.has_bookings_before(calendar.today)}
        on.click={
          tidy_away()
          changing.attempt(:clear_before(calendar.today))
        }
      >
        <Icon name={icons.calendar_x}/>"Clear past days"
      </button>
    </div>
  </menus.Popover>
}
