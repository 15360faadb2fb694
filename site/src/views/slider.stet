import ../state/document

// A slider for part of the plan. Give it an `on.input` that previews each value, and the last one
// is kept as one step to undo when she lets go.
pub view Slider(...input) {<input type="range" on.change={document.keep()} .../>}
