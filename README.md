# coalesce

A Stet package that joins consecutive packets of a flow into one large packet, and cuts that up again without copying the payload.
