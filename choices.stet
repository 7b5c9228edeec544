// Fits multinomial and nested logit models to choices made from varying menus, and predicts the
// shares of any new menu.

pub module

part menu
part model
part market
part records
part responses
part people
part gaps
part design
part plan
part layout
part fitting
part survey_fitting
part expansion
part estimates
