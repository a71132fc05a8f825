# Our return

The short version: we made {income => ~95,350.75}, and should get back {refund => ~2,686.47}.
The rates here are made up.

## Ann
Her W-2 says {ann_wages = $52,300.00 #income}, of which {6,100.00 #withheld} was withheld.
Tutoring brought in roughly {tutoring = ~1,800 #income}, until she finds the receipt book.
That's {sum(#income here) => ~54,100} for her.

## Bob
His W-2 says {bob_wages = $41,250.75 #income}, with {4,480.10 #withheld} withheld.

## Giving
We gave {250 #charity} to the food bank and {120.50 #charity} to the library, so
{gifts = sum(#charity in "Giving") => 370.50} in all.

## The sums
Income is {income = sum(#income) => ~95,350.75}.
After the allowance of {allowance = 29,200} and our gifts,
{taxable = max(0, income - allowance - gifts) => ~65,780.25} is taxable.
The tax is {tax = round(taxable * 12% to 0.01) => ~7,893.63},
so the refund is {refund = sum(#withheld) - tax => ~2,686.47}.

The county hasn't sent the property tax bill, {property_tax = ?}, so we can't yet tell what
itemizing would come to: {itemized = gifts + property_tax => ?}.
