{"options":{"shape":{"tumbling":7},"allowed_lateness":0,"origin":"1970-01-01T00:00:00.000Z","trigger":{"on_watermark":false}},"saved_with":{"shape":{"tumbling":7},"allowed_lateness":0,"origin":"1970-01-01T00:00:00.000Z","trigger":{"on_watermark":false}},"watermark":"not_set","cutoff_lag":0,"keys":[],"outputs":[],"sources":[]}
