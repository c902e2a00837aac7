gift,arrived,category,shop,from,not from
patchwork quilt,2026-12-12,bedding,,Gran,
stroller,2026-12-15,gear,Target,,
Goodnight Moon,2026-12-16,book,,,
board book set,2026-12-29,book,Amazon,,
wooden rattle,2026-12-30,toy,Etsy,,
knitted fox,2027-01-02,toy,Etsy,,
star mobile,2027-01-04,nursery,Etsy,,
