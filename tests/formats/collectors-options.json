{"options":{"shape":{"tumbling":7},"allowed_lateness":0,"origin":"1970-01-01T00:00:00.000Z","trigger":{"on_watermark":false}},"saved_with":{"shape":{"tumbling":7},"allowed_lateness":0,"origin":"1970-01-01T00:00:00.000Z","trigger":{"on_watermark":false}},"watermark":{"at":"1970-01-01T00:00:08.000Z"},"cutoff_lag":0,"clock":"1970-01-01T00:16:42.000Z","keys":[],"outputs":[],"sources":[{"name":"west","timeout":1.5,"silence":"idle"},{"name":"east","progress":"1970-01-01T00:00:25.000Z","timeout":60,"silence":{"since":"1970-01-01T00:16:40.000Z"}},{"name":"north","progress":"1970-01-01T00:00:08.000Z","silence":"just_heard"}]}
