// The page's screens are in ui/, and the rules that they share are beside this file.
import calls { CallError }
import ./ui/drills
import ./ui/editor
import ./ui/frame { Frame, NotFound }
import ./ui/home
import ./ui/results
import ./ui/sheet

view Missing(_error: CallError) at else in Frame { <NotFound what="page"/> }
