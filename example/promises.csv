from,category,shop,mailed,group
Gran,bedding,,,
Ann; Bob,gear,,,stroller
Cy; Ann,,Target,,stroller
Dev,book,,week of 2026-12-21,
Elena,book,,,
Flo,,Etsy,,
Gus,toy,,,
Hana,,Etsy,week of 2026-12-28,
Uncle Ivo,bath,,week of 2026-12-07,
Jo,clothes,,week of 2027-01-04,
