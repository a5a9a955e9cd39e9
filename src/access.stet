// Who may do what. A member is a player, unless they have a designer's role.

pub const designer_role = 1
pub const admin_role = 2
