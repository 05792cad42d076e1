import icons { Icon }
import uploads { FileButton }
import widgets/menus { Popover, close_popover }
import ../commands { perform }
import ../forms/forms
import ../notebook
import ../survey_files
import ./icon_button { IconButton }

pub view Toolbar() {
  <div class="toolbar">
    <IconButton
      icon={icons.undo_2}
      tip="Undo"
      disabled={not notebook.can_undo}
      on.click={perform(:undo)}
    />
    <IconButton
      icon={icons.redo_2}
      tip="Redo"
      disabled={not notebook.can_redo}
      on.click={perform(:redo)}
    />
    <SurveyMenu/>
    <button
      class="ghost"
      aria-label="Add a photograph"
      data-tip="Add a photograph"
      on.click={perform(:add_photograph)}
    >
      <Icon name={icons.camera}/><span class="long-label">"Add a photograph"</span>
    </button>
    <button class="primary" aria-label="Add a box" on.click={perform(:add_work)}>
      <Icon name={icons.plus}/><span class="wide-only">"Add a box"</span>
    </button>
  </div>
}

view SurveyMenu() {
  <Popover class="ghost" aria-label="Survey menu" popup_label="This survey">
    view label() {
      <Icon name={icons.folder_open}/><span class="wide-only">"Survey"</span>
    }
    <div class="choices">
      <Choice icon={icons.pencil} on.pick={forms.open(:survey)}>"About this viaduct"</Choice>
      <Choice icon={icons.download} on.pick={survey_files.download()}>"Download a copy"</Choice>
      <Rescue key={notebook.is_unreadable}/>
      <FileButton
        class="ghost"
        accept=".json"
        multiple={false}
        on.files={
          close_popover()
          for file in value { survey_files.open_file(file) }
        }
      >
        <Icon name={icons.upload}/>"Open a file"
      </FileButton>
      <Choice icon={icons.file_plus} on.pick={survey_files.start_new()}>
        "Start a new survey"
      </Choice>
      <Choice icon={icons.book_open} on.pick={survey_files.open_example()}>
        "Open the example"
      </Choice>
    </div>
  </Popover>
}

view Rescue() {
  var is_needed = notebook.unreadable_text() is not none

  if @is_needed {
    <Choice icon={icons.life_buoy} on.pick={survey_files.download_unreadable()}>
      "Download the unreadable survey"
    </Choice>
  }
}

view Choice(icon: icons.Drawing, on.pick, children: view()) {
  <button
    class="ghost"
    on.click={
      on.pick()
      close_popover()
    }
  >
    <Icon name={icon}/>children()
  </button>
}
