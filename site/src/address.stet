// The settings that are in force. The address is the only place where they're kept.
import router
import ./settings { Settings }

pub live chosen = Settings.of(router.url)
