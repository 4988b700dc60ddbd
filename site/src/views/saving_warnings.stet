// The warnings about saving, which show on every screen.
import widgets/dialog
import ../closing
import ../crash_copy
import ../store
import ../unread
import ./catalog_files { download_backup }

// They share one place, so only the most urgent shows. First comes work that closing the page would
// lose, then a screen that isn't the person's catalog, and then work that only a crash would lose.
// The last puts nothing at risk, and may show for good, so it mustn't cover another.
pub view StorageWarning() {
  if store.has_save_failed {
    <Warning
      problem="This browser couldn't save your changes."
      link="Download a backup"
      ending=" before you close the page."
    />
  } else if store.is_unreadable {
    <Warning
      problem="The saved catalog couldn't be read, so this is the sample."
      link="Download it in Settings"
      ending=", or restore a backup there."
    />
  } else if crash_copy.has_failed {
    <Warning
      problem="This browser couldn't keep your latest changes safe from a crash."
      link="Download a backup"
    />
  } else if not unread.is_dismissed {
    <Warning
      problem="An earlier saved catalog couldn't be read, and has been kept."
      link="Download it in Settings"
    >
      <button class="small" on.click={unread.dismiss()}>"Hide this warning"</button>
    </Warning>
  }
}

view Warning(problem: Str, link: Str, ending: Str = ".", children: view() = view() {}) {
  <p class="alert danger storage" role="alert">
    <span>"{problem} " <a href="/settings">{link}</a> {ending}</span>
    children()
  </p>
}

// This takes the place of all the others, since the tab can't save again until it's dealt with.
pub view OvertakenWarning() {
  fn drop_changes() {
    is_sure = await dialog.confirm(
      "Drop this tab's unsaved changes?",
      detail: "They'll be lost, and the page will show the saved catalog.",
      accept: "Drop changes",
      is_destructive: true,
    )
    if is_sure { closing.drop_unsaved_changes() }
  }

  <div class="alert danger storage overtaken" role="alert">
    <span>
      "Another tab has saved. What this tab shows is out of date, and can't be saved. You can keep it as a backup, but restoring it would erase the other tab's work."
    </span>
    <span class="row">
      <button class="small" on.click={download_backup()}>"Download this tab's backup"</button>
      <button class="small" on.click={await drop_changes()}>"Drop unsaved changes"</button>
    </span>
  </div>
}
