#L¬á?$ßt+	“8¯ fOö)~†”ªŽfñweo80