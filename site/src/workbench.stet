// The scene that's being worked on, and every way of changing it.
import ./rules/console { Limit }
import ./rules/examples { example }
import ./rules/film { Film }
import ./rules/scene { Scene, Setting }

pub var scene = example(:meadow).scene
pub live film = Film(@scene)

pub fn open(setting: Setting) { @scene = example(setting).scene }

pub fn set_limit(limit: Limit) { @scene.limit = limit }
