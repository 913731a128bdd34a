pub const ink = "#3d2c47"
pub const paper = "#fffdf6"
pub const shadow = "rgb(61 44 71 / 0.16)"

// The three enamels, and a deeper shade of each.
pub const mint = "#b9ead6"
pub const pink = "#fbcbd6"
pub const butter = "#fdedb0"
pub const green = "#17956f"
pub const berry = "#dc3568"
pub const gold = "#ffc933"

pub const slate = "#24514b"
pub const chalk = "#fbfff8"
pub const wood = "#e2b07a"

// A note's flight is always blue, both on the floor and on the board.
pub const ballpoint = "#2f55d4"
pub const blue_chalk = "#7fc4ff"

// A plan is in pencil, which is dark on the floor and shines on the board.
pub const graphite = "#5b6070"
pub const silver = "#c3c9d6"
