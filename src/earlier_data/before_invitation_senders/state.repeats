Β†Φ’ΣΰΡ΄q·ΆΧ
›‰σ<.ώδ„E8G“h¬/Φ2