// The control for one field's value, in a form that's sent with `form`.
import ../../share/field { Field }
import ./hours_input { HoursInput }

table hint(field: Field) -> Str? {
  :title   => "As it's written on the sign."
  :address => "The number and the street in full, as in 12 Elm Street."
  :phone   => "With the area code, as a neighbor would dial it."
  else     => none
}

// Hours start from `current`, since it's usually just one day that has changed.
pub view ValueInput(field: Field, name: HtmlName, current: Text? = none) {
  var is_absent = false

  <fieldset name={name} class="value-input">
    // This is hidden and not removed, so that unticking brings back what was entered.
    <fieldset class="value-input" hidden={@is_absent} disabled={@is_absent}>
      <Control field={field} name={name} current={current}/>
    </fieldset>
    if field.absent is some(absent) {
      if @is_absent {
        <label>{field.label} <input name={name} value={absent} readonly/></label>
      }
      <label><input type="checkbox" checked={edit @is_absent}/>{absent}</label>
    }
  </fieldset>
}

view Control(field: Field, name: HtmlName, current: Text?) {
  if field is :hours {
    <HoursInput name={name} current={current else ""}/>
  } else if field.choices().is_empty() {
    <label>
      {field.label}
      <input name={name} type={if field is :phone { "tel" } else { "text" }} autocomplete="off"/>
    </label>
    if hint(field) is some(words) { <small class="muted">{words}</small> }
  } else {
    <label>
      {field.label}
      <select name={name}>
        <option value="">"Choose…"</option>
        for choice in field.choices() { <option value={choice}>{choice}</option> }
      </select>
    </label>
  }
}
