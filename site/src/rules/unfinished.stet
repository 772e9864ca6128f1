// The flights that have been begun and aren't home yet, which are saved in the browser.
import json { Json }

// Who dropped each bag so far, by the puzzle's title.
pub data Unfinished { givers: Map<Text, List<Int>> = Map() }
Unfinished is Json
