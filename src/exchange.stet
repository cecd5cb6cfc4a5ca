// Shares one switchboard among all the connections.
import ./numbers { LineId }
import ./switchboard { Switchboard }

pub shared port Exchange = Office { plug_in, unplug }

pub type Office { board: Switchboard }

pub fn new() -> Office { Office { board: Switchboard() } }

// A machine's hold on its line. However its connection ends, dropping this frees the line.
pub unique type Jack { pub readonly line: LineId } cleanup Exchange.unplug(line)

fn Office.plug_in(edit self) -> Jack? { Jack { line: try @board.plug_in() } }

fn Office.unplug(edit self, line: LineId) { @board.unplug(line) }
