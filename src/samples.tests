// The quilts that several files' tests start from. main.tests sends the same requests to a server.
import ./helpers { quilt_after, quilt_of }
import ./names { Name }
import ./state { State }

// The corners are copies 1 to 4, and the border is 5 to 16. It ends at revision 6.
pub const bud_requests: List<Text> = [
  "COLOR red #ff0000",
  "CLOTH 400 300",
  "MOTIF bud red -15,0 0,20 15,0 -15,0",
  "CORNERS tips bud 20",
  "BORDER edge bud 10 100 20",
  "ASSIGN mala 6",
]

pub fn bud_quilt(lines: [Str] = []) -> State { quilt_of(bud_requests, lines) }

// The ring is copies 1 to 4, the corners are 5 to 8, and the border is 9 to 20. It ends at
// revision 6.
pub const flower_requests: List<Text> = [
  "COLOR red #ff0000",
  "CLOTH 400 300",
  "MOTIF bud red -10,0 0,20 10,0 -10,0",
  "RING flower bud 0,0 11 4 0 MIRRORED",
  "CORNERS tips bud 20",
  "BORDER edge bud 10 100 30",
]

pub fn flower_quilt(lines: [Str] = []) -> State { quilt_of(flower_requests, lines) }

// The box is copy 1. The rows are copies 2 to 6, at y = -40, -20, 0, 20 and 40. It ends at
// revision 6.
pub const field_requests: List<Text> = [
  "COLOR red #ff0000",
  "COLOR white #ffffff",
  "CLOTH 200 200",
  "MOTIF box red -20,-20 20,-20 20,20 -20,20 -20,-20",
  "RING mid box 0,0 0 1 0",
  "GROUND field white 100,40 -100,-40 20",
]

pub fn field_quilt(lines: [Str] = []) -> State { quilt_of(field_requests, lines) }

// The bottom has four cells of 100 mm, from -200 to 200. Two are Mala's, and two are her partner's.
// It ends at revision 6.
pub fn shared_requests(partner: Name) -> List<Text> {
  [
    "COLOR red #ff0000",
    "CLOTH 600 600",
    "MOTIF wave red -45,0 0,20 45,0",
    "BORDER edge wave 40 100 10",
    "ASSIGN mala 1 2",
    "ASSIGN {partner} 3 4",
  ]
}

pub fn shared_quilt(lines: [Str] = []) -> State { quilt_of(shared_requests("sufia"), lines) }

// On this cloth, the bottom of the border has five cells of 100 mm, which hold copies 1 to 5.
pub fn bordered(ending: Str = "", cloth: Str = "700 400") -> State {
  quilt_after(["CLOTH {cloth}", "MOTIF wave red 0,0 80,20", "BORDER edge wave 30 100 20 {ending}"])
}

const lotus: [u8] = embed "../designs/lotus.txt"

pub fn lotus_requests() -> List<Text> {
  (lotus.utf8() else panic("the sample is text")).lines().map(line => "{line}")
}

pub fn lotus_quilt(lines: [Str] = []) -> State { quilt_of(lotus_requests(), lines) }
