plot,latitude,longitude,crop,planted,use_gauges
MKS-001,-1.5712,37.2408,maize,2026-10-05,yes
MKS-002,-1.5790,37.2215,maize,2026-10-08,no
KTI-014,-1.3741,38.0106,maize,2026-10-12,yes
KTI-015,-1.3655,38.0342,beans,2026-10-16,yes
MKN-203,-2.2803,37.8219,maize,2026-10-10,yes
