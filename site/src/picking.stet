// What a tap with the Inspect tool picks.
import shading { Vec2 }
import ./rules/cell { TreeId }

pub type Subject = tree(TreeId)

// `at` is where a tree was tapped.
pub data Pick { subject: Subject, at: Vec2 }
