{"options":{"shape":{"tumbling":7},"allowed_lateness":0,"origin":"1970-01-01T00:00:00.000Z","trigger":{"on_watermark":false}},"saved_with":{"shape":{"tumbling":7},"allowed_lateness":0,"origin":"1970-01-01T00:00:00.000Z","trigger":{"on_watermark":false}},"watermark":"finished","cutoff_lag":0,"keys":[],"outputs":[{"result":{"key":"a","window":{"start":"1970-01-01T00:00:07.000Z","end":"1970-01-01T00:00:14.000Z"},"value":100,"count":1,"timing":"final"}}],"sources":[]}
