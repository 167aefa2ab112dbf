import icons { Icon }
import uploads { FileButton }
import widgets/menus { Menu, MenuItem }
import widgets/tabs
import ../commands { CommandButton }
import ../document
import ../example
import ../rules/ship { Ship }
import ../sections { Section }
import ../ship_file

pub view Masthead() {
  <header class="masthead dark">
    <Icon name={icons.ship} class="logo"/>
    <hgroup><h1>"Blackout Card"</h1><p>{document.ship.name}</p></hgroup>
    <tabs.Tabs
      id="sections"
      aria-label="Sections"
      items={Section.all}
      selected={sections.current}
      on.select={sections.show(value)}
    >
      view label(section) { {section.label} }
    </tabs.Tabs>
    <Tools/>
  </header>
}

view Tools() {
  <div class="tools">
    <CommandButton command={:undo} icon={icons.undo_2}/>
    <CommandButton command={:redo} icon={icons.redo_2}/>
    <Menu class="ghost icon small" aria-label="New outline" data-tip="New outline">
      view label() { <Icon name={icons.file_plus}/> }
      <MenuItem on.click={ship_file.start_with(Ship { name: "My ship", items: [] })}>
        "An empty ship"
      </MenuItem>
      <MenuItem on.click={ship_file.start_with(example.ship())}>"The example ship"</MenuItem>
    </Menu>
    <FileButton
      class="ghost icon small"
      aria-label="Open a file"
      data-tip="Open a file"
      accept=".json"
      multiple={false}
      on.files={for file in value { ship_file.open(file) }}
    >
      <Icon name={icons.folder_open}/>
    </FileButton>
    <CommandButton command={:download} icon={icons.download}/>
    <CommandButton command={:help} icon={icons.circle_question_mark}/>
  </div>
}
