part of view

const hall_columns = [
  ui.TableColumn { title: "Hall" },
  ui.TableColumn { title: "Rooms", width: :fixed(8) },
]

fn halls_tab(edit state: App) {
  book = state.book
  ids = book.halls.keys()
  ui.panel("Halls", height: :fill, () => {
    state.hall_row = ui.table_list(
      "halls",
      hall_columns,
      ids.size,
      state.hall_row,
      (row, column) => {
        hall = book.halls[ids[row]]
        rooms: Text = if hall.rooms == 1 { "one" } else { words.letters(0, hall.rooms - 1) }
        ui.label(if column == 0 { hall.name } else { rooms })
      },
    )
  })

  if ui.is_pressed(:char('n'), help: "new hall") { state.dialog = :form(forms.new_hall()) }
  id = ids.get(state.hall_row) else return
  if ui.is_pressed(:char('e'), help: "edit") {
    state.dialog = :form(forms.edit_hall(book.value, id))
  }

  if ui.is_pressed(:char('x'), help: "remove") {
    state.perform("Removed {book.halls[id].name}.", [:remove_hall(id)])
  }
}
