{"options":{"shape":{"session":10},"allowed_lateness":0,"origin":"1970-01-01T00:00:00.000Z","trigger":{"on_watermark":false,"every_events":2}},"saved_with":{"shape":{"session":10},"allowed_lateness":0,"origin":"1970-01-01T00:00:00.000Z","trigger":{"on_watermark":false,"every_events":2}},"watermark":"not_set","cutoff_lag":0,"keys":[{"key":"a","slices":[{"span":{"start":"1970-01-01T00:00:01.000Z","end":"1970-01-01T00:00:18.000Z"},"count":3,"value":420}],"standing":[{"key":"a","window":{"start":"1970-01-01T00:00:05.000Z","end":"1970-01-01T00:00:18.000Z"},"value":120,"count":2,"timing":"early"}],"unreported":[{"start":"1970-01-01T00:00:01.000Z","count":1}]}],"outputs":[{"result":{"key":"a","window":{"start":"1970-01-01T00:00:05.000Z","end":"1970-01-01T00:00:18.000Z"},"value":120,"count":2,"timing":"early"}}],"sources":[]}
