// Pieces that the lists and forms share.
import icons { Icon }
import ../rules/specs { Processor, Specs, System }
import ../views/dialogs

pub const usual_specs = Specs { system: :windows, processor: :standard, memory: 16, storage: 512 }

pub view Heading(title: Str, about: Str, children: view()) {
  <header class="heading">
    <hgroup><h1>{title}</h1><p>{about}</p></hgroup>
    children()
  </header>
}

pub view AddButton(label: Str, ...button) {
  <button class="primary" ...><Icon name={icons.plus}/>{label}</button>
}

pub view ImportButton() {
  <button on.click={dialogs.open(:import_rows)}><Icon name={icons.upload}/>"Import"</button>
}

// A row's name, which opens the row when any part of it is clicked.
pub view RowLink(label: Str, subject: dialogs.Subject) {
  <button class="link row-link" on.click={dialogs.open(subject)}>{label}</button>
}

pub view FormButtons(can_remove: Bool, on.remove) {
  <footer>
    if can_remove {
      <button type="button" class="ghost danger remove" on.click={on.remove()}>"Remove"</button>
    }
    <button type="button" on.click={dialogs.close()}>"Cancel"</button>
    <button class="primary">"Save"</button>
  </footer>
}

pub view SystemOptions() {
  for system in System.all { <option value={system.name}>{system.label}</option> }
}

pub view ProcessorOptions() {
  for processor in Processor.all {
    <option value={processor.name}>{processor.label}</option>
  }
}

pub view SpecsFields(initial: Specs) {
  <label>
    "System" <select name="specs.system" value={initial.system}><SystemOptions/></select>
  </label>
  <label>
    "Processor"
    <select name="specs.processor" value={initial.processor}><ProcessorOptions/></select>
  </label>
  <label>
    "Memory (GB)" <input name="specs.memory" inputmode="numeric" value={initial.memory}/>
  </label>
  <label>
    "Storage (GB)" <input name="specs.storage" inputmode="numeric" value={initial.storage}/>
  </label>
  <label>
    <input type="checkbox" name="specs.has_graphics" checked={initial.has_graphics}/>
    "Has a graphics card"
  </label>
  <label>
    <input type="checkbox" name="specs.is_light" checked={initial.is_light}/>
    "Light enough for travel"
  </label>
}
