// The downloads in progress, which all connections share.
import io
import shared_state { SharedState, Table, Visitor }

pub shared port Shared = SharedState<State>

// Which file a download is of.
pub data Origin { path: Text, version: io.Stat }

pub type State { downloads: Table<Text, Origin> = Table() }

fn State.visit_tables(edit self, edit visitor: Visitor) { @downloads.visit(edit visitor) }

pub fn new() -> SharedState<State> { shared_state.new(State {}, State.visit_tables) }

pub fn State.start(edit self, id: Str, origin: Origin) { @downloads.put(id, origin) }

pub fn State.leave(edit self, id: Str) { @downloads.remove(id) }
