// The page's screens are in ui/, and the rules that they share are beside this file.
import calls { CallError }
import site
import ./ui/drills
import ./ui/editor
import ./ui/frame { Frame, NotFound }
import ./ui/home
import ./ui/results
import ./ui/sheet

// A cabin trainer often has no network, so the page keeps a copy of itself.
const config = site.Config { offline: site.Offline { files: ["icon.svg"] } }

view Missing(_error: CallError) at else in Frame { <NotFound what="page"/> }
