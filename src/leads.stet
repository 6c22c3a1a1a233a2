// Which writes are worth trying next. They're far fewer than those that are safe, and if there's a
// plan at all, there's one that begins with one of them. (It's known as a stubborn set.)
//
// The leads begin with a write that every plan has. One that's held up brings in those that could
// free it, and one that has led nowhere brings in those that it could have got in the way of. So in
// any plan, the first write that's a lead is safe already, and can be moved to the front.
part of outlook

pub type Leads { writes: Set<Size> = Set(), seen: Size = 0 }

pub fn Leads.new() -> Leads { Leads {} }

// The next write to try, given that those before it have led nowhere.
pub fn Outlook.next_lead(self, board: Board, edit leads: Leads) -> Size? {
  if leads.seen == 0 {
    first = @possible.keys().filter(write => not @may_be_reset(board, write)).min()
    leads.writes.add(first else panic("resets form no loop"))
  } else {
    leads.writes.extend(@rivals(board, leads.writes.key_at(leads.seen - 1)))
  }

  while leads.seen < leads.writes.size {
    write = leads.writes.key_at(leads.seen)
    leads.seen += 1
    helpers = @helpers(board, write) else return write
    leads.writes.extend(helpers)
  }

  none
}

// The writes of which one has to come before this one, or none if it can be made now.
fn Outlook.helpers(self, board: Board, write: Size) -> List<Size>? {
  resets = @changes_to(board, write).filter(put => put.write != write)
  if not @may_rewrite and resets.first_where(reset => @certain.has(reset.write)) is some(reset) {
    return [reset.write]
  }

  if board.is_done(write) {
    return resets.filter(reset => not board.accepts(write, reset.value)).map(reset => reset.write)
  }

  @making_room(board, try board.writes[write].checks.first_where(check => not board.passes(check)))
}

// The writes that would bring a check nearer to passing.
fn Outlook.making_room(self, board: Board, check: Check) -> List<Size> {
  replaced = Set.of(check.changes.map(((weight, _)) => weight.setting))
  board.weights[check.limit].filter(weight => not replaced.has(weight.setting)).flat_map(weight => {
    @changes_to(board, weight.setting)
      .filter(put => board.shift(weight, put.value) > 0)
      .map(put => put.write)
  })
}

// The writes that might have to come before this one, though it's safe now.
fn Outlook.rivals(self, board: Board, write: Size) -> List<Size> {
  var clashing = List<Put>(), strained = Set<Size>()
  for put in board.writes[write].puts {
    // Two resets to the same value can be made in either order.
    clashing.append(@changes_to(board, put.setting).filter(other => {
      other.value != put.value or put.setting == write or other.write == put.setting
    }))

    strained.extend(@strained_by(board, put))
  }

  for limit in strained {
    for weight in board.weights[limit] { clashing.append(@changes_to(board, weight.setting)) }
  }

  // Nothing is lost by skipping a write that this one would wipe, unless it has resets of its own.
  wiped = Set.of(board.writes[write].resets().map(reset => reset.setting))
    .filter(other => not @may_rewrite or board.writes.get(other)?.resets().is_empty() == true)
  clashing.map(put => put.write).filter(other => not wiped.has(other))
}
