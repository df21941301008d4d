// All that reworking, patching and closing do differently in each mode. A first run works on
// whatever came off badly. A revision only works on what has changed, and tries to put it back.
// Reuniting is a revision with one more rule.
part of search

const first_run_mixes: List<List<Taste>> = [
  [:thrifty],
  [:thrifty],
  [:thrifty, :roomy, :careless],
  [:thrifty, :humble],
  [:humble],
  [:thrifty, :roomy, :careless, :humble, :restless],
  [:thrifty, :restless, :modest],
]

const revision_mixes: List<List<Taste>> = [
  [:loyal],
  [:loyal, :thrifty],
  [:loyal, :loyal, :thrifty, :roomy, :careless],
  [:loyal, :thrifty, :humble],
  [:loyal, :loyal, :thrifty, :roomy, :careless, :humble, :restless, :modest],
]

const first_run_patch_tastes: List<Taste> = [
  :thrifty,
  :thrifty,
  :thrifty,
  :thrifty,
  :roomy,
  :careless,
]

const revision_patch_tastes: List<Taste> = [
  :loyal,
  :loyal,
  :loyal,
  :thrifty,
  :thrifty,
  :roomy,
  :careless,
]

// A rework picks one of these, and each of its stays picks a taste from that.
fn mixes_for(mode: Mode) -> [List<Taste>] {
  if mode is :first_run { first_run_mixes[..] } else { revision_mixes[..] }
}

fn patch_tastes_for(mode: Mode) -> [Taste] {
  if mode is :first_run { first_run_patch_tastes[..] } else { revision_patch_tastes[..] }
}

// Adds to the stays that are to be refitted together.
fn Search.widen(edit self, edit group: List<Size>, window: Periods) {
  if @season.mode is not :first_run { @add_chain(edit group, window) }
}

// A revision leaves long stays to patches, which change less of them.
fn Search.may_rework(self, stay: Size) -> Bool {
  not @is_unwieldy(stay) and (@season.mode is :first_run or not @is_long(stay))
}

fn Search.may_regroup(self, stay: Size) -> Bool {
  @season.stays[stay].is_tangled() and (@season.mode is :first_run or @is_disturbed(stay))
}

// Whether a rework for the sake of `target` has to be undone, whatever it costs. `before` has the
// group's earlier lodgings.
fn Search.forbids(self, target: Size, group: [Size], before: [Lodging]) -> Bool {
  @season.mode is :reuniting(_, _) and @disturbs_others(target, group, before)
}

fn Search.needs_patches(self, stay: Size) -> Bool {
  cost = @chart.lodgings[stay].cost
  if @season.mode is :first_run { return cost.upheaval.upsets > 0 }
  @is_disturbed(stay) and cost > @ideals[stay]
}

// Whether a patch should start here.
fn Search.is_sore(self, stay: Size, period: Size) -> Bool {
  if @season.mode is :first_run { return not @moves_into(stay, period).is_empty() }
  @is_freshly_sore(stay, period)
}

// What a rework or a patch is judged by. This leaves out how many guests move, so that a move can
// pass from a small party to a large one on its way to being removed.
fn Search.cost_of(self, group: [Size]) -> Cost {
  var total = Cost {}
  for stay in group { total = total.plus(@chart.lodgings[stay].cost) }
  total.upheaval.moved_guests = 0
  if @season.mode is not :first_run {
    total.disruption.changed_parties = @count_changed_parties(group)
  }

  total
}
