{"options":{"shape":{"hopping":[10,5]},"allowed_lateness":120,"origin":"1970-01-01T00:00:01.000Z","trigger":{"on_watermark":true,"every_events":3,"every_period":1.5}},"saved_with":{"shape":{"hopping":[10,5]},"allowed_lateness":120,"origin":"1970-01-01T00:00:01.000Z","trigger":{"on_watermark":true,"every_events":3,"every_period":1.5}},"watermark":{"at":"1970-01-01T00:00:06.000Z"},"cutoff_lag":60,"clock":"1970-01-01T00:00:12.000Z","keys":[{"key":"b","slices":[{"span":{"start":"1970-01-01T00:00:01.000Z","end":"1970-01-01T00:00:06.000Z"},"count":2,"value":150},{"span":{"start":"1970-01-01T00:00:06.000Z","end":"1970-01-01T00:00:11.000Z"},"count":1,"value":20}],"standing":[{"key":"b","window":{"start":"1969-12-31T23:59:56.000Z","end":"1970-01-01T00:00:06.000Z"},"value":150,"count":2,"timing":"late"},{"key":"b","window":{"start":"1970-01-01T00:00:01.000Z","end":"1970-01-01T00:00:11.000Z"},"value":170,"count":3,"timing":"early"}],"unreported":[{"start":"1970-01-01T00:00:06.000Z","count":1}]},{"key":"a","slices":[{"span":{"start":"1970-01-01T00:00:26.000Z","end":"1970-01-01T00:00:31.000Z"},"count":1,"value":4000}],"standing":[],"unreported":[{"start":"1970-01-01T00:00:21.000Z","count":1},{"start":"1970-01-01T00:00:26.000Z","count":1}]}],"outputs":[{"result":{"key":"b","window":{"start":"1969-12-31T23:59:56.000Z","end":"1970-01-01T00:00:06.000Z"},"value":100,"count":1,"timing":"on_time"}},{"retraction":{"key":"b","window":{"start":"1969-12-31T23:59:56.000Z","end":"1970-01-01T00:00:06.000Z"},"value":100,"count":1,"timing":"on_time"}},{"result":{"key":"b","window":{"start":"1969-12-31T23:59:56.000Z","end":"1970-01-01T00:00:06.000Z"},"value":150,"count":2,"timing":"late"}},{"result":{"key":"b","window":{"start":"1970-01-01T00:00:01.000Z","end":"1970-01-01T00:00:11.000Z"},"value":170,"count":3,"timing":"early"}}],"sources":[]}
